// The helpers that this folder's tests share, and then the tests of the pointer and of any orders.
import ../rules/shield { Shield }
import ../rules/slab
import ../shelf/carving { Carving }
import ../shelf/work { Work }

pub fn run(edit shop: Workshop, seconds: Int) {
  for _ in 0..seconds * 60 { shop.step() }
}

pub fn blast(edit shop: Workshop, at: Vec2) {
  shop.obey(:press(at))
  run(edit shop, 1)
  shop.obey(:release)
  run(edit shop, 2)
}

pub fn drag(edit shop: Workshop, from: Vec2, to: Vec2) {
  for order in [Order.pick(:shields), :press(from), :point(to), :release] { shop.obey(order) }
}

// Few drawn places are on the cliff, so this moves them to the middle, where shields start.
pub fn near_middle(order: Order, right: i8, down: i8) -> Order {
  at = vec2(192, 120) + vec2(F32(right), F32(down)) / 3
  match order {
    :point(_) => :point(at)
    :press(_) => :press(at)
    else => order
  }
}

pub fn let_mason_finish(edit shop: Workshop) {
  while shop.status().mason is :working(_, _) { run(edit shop, 1) }
}

// Skips to the last step of the mason's showing, and takes it.
pub fn end_the_showing(edit shop: Workshop) {
  shop.activity = :admiring(shop.steps, :arcade)
  shop.step()
}

pub fn snapshot_of(shop: Workshop) -> Snapshot { shop.snapshot() }

pub fn save(edit shop: Workshop) -> List<Snapshot> {
  shop.draft()
  shop.take_drafts()
}

// The file that the work in hand would be saved as.
pub fn file_of_draft(edit shop: Workshop) -> List<u8> {
  [draft] = save(edit shop) else panic("there should be just one draft")
  Work.of(Carving.of(draft.site), "Cliff 1", Clock.now()).file()
}

pub fn opened_from(file: [u8]) -> Workshop {
  var shop = Workshop(1)
  shop.open(Snapshot { cliff_id: :opened(0), site: Work.read(file)?.site() else panic("refused") })
  shop
}

// A new page, which opens the work in hand.
pub fn reloaded(edit shop: Workshop) -> Workshop { opened_from(file_of_draft(edit shop)) }

// How many of the cells that a shield would cover have lost any rock.
pub fn cells_cut_under(shop: Workshop, piece: Shield) -> Int {
  untouched = Cliff(shop.quarry.cliff.beds)
  var count = 0
  for cell, core in shop.quarry.cliff.cores {
    if core != untouched.cores[cell] and piece.covers(slab.center_of(cell)) { count += 1 }
  }

  count
}

test "a finger that lands somewhere new doesn't turn the jet, even in mid-swing" {
  var shop = Workshop(1)
  for order in [Order.press(vec2(0, 100)), :point(vec2(300, 100)), :point(vec2(280, 100))] {
    shop.obey(order)
  }

  heading = shop.nozzle().heading
  for order in [Order.release, :press(vec2(50, 200)), :point(vec2(50, 200))] { shop.obey(order) }
  expect shop.nozzle().heading == heading and shop.nozzle().aim == vec2(50, 200)
}

test "a click on a knob, a little off its middle, leaves the shield as it was" {
  var shop = Workshop(1)
  shop.obey(:arrange(:add(:disc)))
  disc = shop.quarry.shields[0]
  on_knob = arranging.turning_handle(disc) + vec2(6, 0)
  drag(edit shop, on_knob, on_knob)
  expect shop.quarry.shields == [disc]
}

test "no run of orders upsets the workshop" (orders: [Order; 8]) {
  set_time_limit(3m)
  var shop = Workshop(1)
  for order in orders {
    shop.obey(order)
    for _ in 0..4 { shop.step() }
    status = shop.status()
    expect status.own_shield_count <= arranging.most_shields
    expect status.shield_count - status.own_shield_count <= arranging.most_shields
  }
}
