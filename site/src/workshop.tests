import ./rules/cliff
import ./rules/drift { expect_tidy, same_between, spread }
import ./rules/shield { Shield }
import ./rules/slab
import ./shelf/carving { Carving }
import ./shelf/work { Work }

fn run(edit shop: Workshop, seconds: Int) {
  for _ in 0..seconds * 60 { shop.step() }
}

fn blast(edit shop: Workshop, at: Vec2) {
  shop.obey(:press(at))
  run(edit shop, 1)
  shop.obey(:release)
  run(edit shop, 2)
}

fn let_mason_finish(edit shop: Workshop) {
  while shop.status().mason is :working(_, _) { run(edit shop, 1) }
}

test "a press takes the nozzle from the mason, who waits to be called back" {
  var shop = Workshop(1)
  run(edit shop, 2)
  shop.obey(:point(vec2(50, 50)))
  expect shop.status().mason == :working(:treasury, "freeing six columns")
  expect shop.status().is_blowing

  blast(edit shop, vec2(60, 100))
  expect shop.status().mason == :waiting(:treasury) and shop.nozzle().aim == vec2(60, 100)
  expect not shop.status().is_blowing
  carved = shop.quarry.carved()
  shop.obey(:arrange(:remove_all))
  run(edit shop, 2)
  expect shop.quarry.carved() == carved

  shop.obey(:recall_mason)
  run(edit shop, 3)
  expect shop.status().shield_count == 7 and shop.quarry.carved() > carved
  shop.obey(:undo)
  expect shop.status().shield_count == 0 and shop.quarry.carved() == carved
}

test "a finger that lands somewhere new doesn't turn the jet, even in mid-swing" {
  var shop = Workshop(1)
  for order in [Order.press(vec2(0, 100)), :point(vec2(300, 100)), :point(vec2(280, 100))] {
    shop.obey(order)
  }

  heading = shop.nozzle().heading
  for order in [Order.release, :press(vec2(50, 200)), :point(vec2(50, 200))] { shop.obey(order) }
  expect shop.nozzle().heading == heading and shop.nozzle().aim == vec2(50, 200)
}

test "the mason shows a finished carving, and then begins the next on a new cliff" {
  set_time_limit(3m)
  var shop = Workshop(255)
  let_mason_finish(edit shop)
  run(edit shop, 25)
  expect shop.sun.dusk() == 1 and shop.quarry.carved() > 150_000
  run(edit shop, 9)
  expect shop.status().mason is :working(:arcade, _)
  expect shop.sun.dusk() == 0 and shop.quarry.carved() < 30_000
}

test "the mason doesn't discard a cliff that the person has carved" {
  set_time_limit(3m)
  var shop = Workshop(1)
  blast(edit shop, vec2(60, 100))
  shop.obey(:recall_mason)
  let_mason_finish(edit shop)
  run(edit shop, 90)
  expect shop.tool == :light and shop.quarry.carved() > 150_000
}

test "the nozzle, a shield of one's own or keeping makes a work, which outlasts undo and the mason" {
  var shop = Workshop(1)
  run(edit shop, 1)
  shop.obey(each(Order.press(vec2(-50, 0)), :arrange(:add(:disc)), :arrange(:duplicate), :keep))
  shop.obey(:undo)
  shop.activity = :admiring(shop.steps, :arcade)  // This skips to the end of the showing.
  shop.step()
  expect shop.is_work() and shop.quarry.cliff.beds.seed == 1

  shop.obey(:new_cliff)
  expect not shop.is_work()
  shop.obey(:undo)
  expect shop.is_work() and shop.cliff_id == Workshop(1).cliff_id
}

test "keeping a cliff doesn't stop the mason, and handling its shields makes no work" {
  var shop = Workshop(1)
  run(edit shop, 1)
  drag(edit shop, vec2(108, 189), vec2(50, 100))
  for change in [Change.invert, :remove, :remove_all, :duplicate] { shop.obey(:arrange(change)) }
  shop.obey(:recall_mason)
  expect not shop.is_work()
  shop.obey(:keep)
  expect shop.is_work() and shop.status().mason is :working(:treasury, _)
}

fn drag(edit shop: Workshop, from: Vec2, to: Vec2) {
  for order in [Order.pick(:shields), :press(from), :point(to), :release] { shop.obey(order) }
}

fn depth_at(shop: Workshop, x: Int, y: Int) -> Int {
  shop.quarry.cliff.cores[y * slab.width + x].trailing_zeros()
}

// How many of the cells that a shield would cover have lost any rock.
fn cells_cut_under(shop: Workshop, piece: Shield) -> Int {
  untouched = Cliff(shop.quarry.cliff.beds)
  var count = 0
  for cell, core in shop.quarry.cliff.cores {
    if core != untouched.cores[cell] and piece.covers(slab.center_of(cell)) { count += 1 }
  }

  count
}

test "the mason carves around a person's disc, and leaves it where it lay" {
  set_time_limit(3m)
  var shop = Workshop(1)
  run(edit shop, 1)
  shop.obey(:arrange(:add(:disc)))
  drag(edit shop, vec2(192, 120), vec2(192, 80))
  run(edit shop, 3)
  shop.obey(:recall_mason)
  let_mason_finish(edit shop)

  disc = Shield(:disc, vec2(192, 80))
  expect cells_cut_under(shop, disc) == 0
  expect shop.quarry.shields == [disc]
  expect [123, 192, 261].all(x => depth_at(shop, x, 215) >= 26)
}

test "the limit of ten is of the person's own shields, and the mason adds its own to them" {
  set_time_limit(3m)
  var shop = Workshop(1)
  run(edit shop, 1)
  shop.obey(:pick(:shields))
  expect shop.status() is Status { shield_count: 7, own_shield_count: 0, .. }
  for _ in 0..11 { shop.obey(:arrange(:add(:disc))) }
  expect shop.status() is Status { shield_count: 17, own_shield_count: 10, .. }

  shop.obey(:recall_mason)
  run(edit shop, 2)
  expect shop.status().mason == :working(:treasury, "freeing six columns")
  expect shop.status().shield_count == 17
  let_mason_finish(edit shop)
  expect shop.quarry.shields == List.filled(10, Shield(:disc, vec2(192, 120)))

  run(edit shop, 31)
  expect shop.status().mason == :away and shop.status().own_shield_count == 10
}

test "the mason passes over a portico that's wholly covered, and carves the upper storey" {
  set_time_limit(3m)
  var shop = Workshop(1)
  shop.obey(:arrange(:add(:beam)))
  drag(edit shop, vec2(192, 120), vec2(192, 190))
  drag(edit shop, vec2(252, 201), vec2(302, 241))
  beam = Shield { shape: :beam, center: vec2(192, 190), half: vec2(105, 46) }
  expect shop.quarry.shields == [beam]

  shop.obey(:recall_mason)
  run(edit shop, 4)
  expect shop.status().mason == :working(:treasury, "raising the pediment")
  let_mason_finish(edit shop)
  expect cells_cut_under(shop, beam) == 0 and shop.quarry.shields == [beam]
  expect [121, 192, 263].all(x => depth_at(shop, x, 88) >= 24)
  expect shop.tool == :light
}

test "undo and redo remember whose each shield is" {
  var shop = Workshop(1)
  disc = Shield(:disc, vec2(192, 120))
  run(edit shop, 1)
  for order in [Order.arrange(:add(:disc)), :arrange(:remove), :undo, :recall_mason] {
    shop.obey(order)
  }

  run(edit shop, 2)
  expect laid_by_person(shop.quarry.shields) == [disc] and shop.quarry.shields.size == 8
  shop.obey(:commission(:arcade))
  expect shop.quarry.shields.is_empty()
  run(edit shop, 2)
  for order in [Order.undo, :redo] { shop.obey(order) }
  expect shop.status() is Status { shield_count: 10, own_shield_count: 0, .. }

  for order in [Order.undo, :recall_mason] { shop.obey(order) }
  run(edit shop, 2)
  expect laid_by_person(shop.quarry.shields) == [disc] and shop.quarry.shields.size == 8
}

test "the mason lays a moved shield of its own afresh, but a copy of it is the person's" {
  var shop = Workshop(1)
  run(edit shop, 1)
  as_laid = shop.quarry.shields
  drag(edit shop, vec2(108, 189), vec2(50, 100))
  shop.obey(:arrange(:duplicate))
  shop.obey(:recall_mason)
  run(edit shop, 2)
  copied = Shield { shape: :column, center: vec2(80, 100), half: vec2(10, 44) }
  expect shop.quarry.shields == as_laid + [copied]
}

test "undo takes back a stroke, and brings back a cliff that was given up" {
  var shop = Workshop(1)
  shop.obey(:new_cliff)
  blast(edit shop, vec2(100, 100))
  after_one = shop.quarry.tally()
  blast(edit shop, vec2(200, 100))
  after_two = shop.quarry.tally()
  shop.obey(:commission(:arcade))
  expect shop.quarry.carved() == 0 < after_one.carved < after_two.carved

  shop.obey(:undo)
  expect shop.quarry.tally() == after_two and shop.status().mason == :away
  shop.obey(:undo)
  expect shop.quarry.tally() == after_one
  shop.obey(:redo)
  expect shop.quarry.tally() == after_two
}

test "undo reaches back ten steps" {
  var shop = Workshop(0)
  for _ in 0..13 { shop.obey(:new_cliff) }
  while shop.status().can_undo { shop.obey(:undo) }
  expect shop.quarry.cliff.beds.seed == 3
}

test "a held Backspace, with no shield to peel, doesn't push a carving out of undo's reach" {
  var shop = Workshop(1)
  blast(edit shop, vec2(100, 100))
  carved = shop.quarry.carved()
  shop.obey(:new_cliff)
  for _ in 0..30 { shop.obey(:arrange(:remove)) }
  shop.obey(:undo)
  expect shop.quarry.carved() == carved
}

test "a stroke can still be redone after a shield has only been chosen" {
  var shop = Workshop(1)
  shop.obey(:arrange(:add(:disc)))
  shop.obey(:arrange(:duplicate))
  blast(edit shop, vec2(100, 100))
  carved = shop.quarry.carved()
  shop.obey(:undo)

  on_disc = vec2(192, 120)
  for order in [Order.pick(:shields), :press(on_disc), :point(on_disc), :release] {
    shop.obey(order)
  }

  shop.obey(:redo)
  expect shop.quarry.carved() == carved
}

test "a click on a knob, a little off its middle, leaves the shield as it was" {
  var shop = Workshop(1)
  shop.obey(:arrange(:add(:disc)))
  disc = shop.quarry.shields[0]
  on_knob = arranging.turning_handle(disc) + vec2(6, 0)
  drag(edit shop, on_knob, on_knob)
  expect shop.quarry.shields == [disc]
}

test "undo brings back a carving however many cliffs the mason has got through since" {
  var shop = Workshop(1)
  blast(edit shop, vec2(100, 100))
  carved = shop.quarry.carved()
  shop.obey(:commission(:arcade))
  for _ in 0..12 {
    shop.activity = :admiring(shop.steps, :arcade)  // This skips to the end of the showing.
    shop.step()
  }

  expect shop.quarry.cliff.beds.seed == 14
  while shop.status().can_undo and shop.quarry.carved() == 0 { shop.obey(:undo) }
  expect shop.quarry.carved() == carved
}

test "no run of orders upsets the workshop" (orders: [Order; 8]) {
  set_time_limit(3m)
  var shop = Workshop(1)
  for order in orders {
    shop.obey(order)
    for _ in 0..4 { shop.step() }
    status = shop.status()
    expect status.own_shield_count <= arranging.most_shields
    expect status.shield_count - status.own_shield_count <= arranging.most_shields
  }
}

// A plain model of undo. It keeps the quarry and which cliff that is, and remembers the works
// apart.
data Timeline {
  past: List<(Quarry, CliffId)> = [],
  future: List<(Quarry, CliffId)> = [],
  works: List<CliffId> = [],
  has_dragged: Bool = false,
  was_cleared: Bool = false,
}

// Choosing a shield is no step, and a whole drag is one. So is a sweep, unless the ground is bare.
fn Timeline.is_new_step(self, order: Order, before: Quarry, shop: Workshop) -> Bool {
  match order {
    :press(_) => shop.tool == :nozzle
    :point(_) => shop.quarry != before and not @has_dragged
    :arrange(_) => shop.quarry != before
    :sweep => spread(before.drift).1 > 0
    :recall_mason => shop.status().mason != :away
    :new_cliff | :commission(_) => true
    :release | :pick(_) | :set_jet(_) | :keep | :undo | :redo | :clear_history => false
  }
}

fn obey_and_check(edit shop: Workshop, edit timeline: Timeline, order: Order) {
  before = (shop.quarry, shop.cliff_id)
  shop.obey(order)
  if order is :press(_) { timeline.has_dragged = false }
  if order is :clear_history {
    (timeline.past, timeline.future, timeline.was_cleared) = ([], [], true)
  }

  if timeline.is_new_step(order, before.0, shop) {
    timeline.past.push(before)
    timeline.future.clear()
    if order is not :sweep { timeline.has_dragged = order is :point(_) }
  }

  if order is :undo and timeline.past.pop() is some(earlier) {
    expect (shop.quarry, shop.cliff_id) == earlier
    timeline.future.push(before)
  } else if order is :redo and timeline.future.pop() is some(later) {
    expect (shop.quarry, shop.cliff_id) == later
    timeline.past.push(before)
  } else if order is :new_cliff | :commission(_) {
    expect shop.quarry.carved() == 0 and shop.quarry.cliff.beds != before.0.cliff.beds
  } else {
    expect shop.quarry.cliff == before.0.cliff and shop.quarry.grains == before.0.grains
  }

  if order is :sweep {
    expect spread(shop.quarry.drift).1 == 0 and shop.quarry.shields == before.0.shields
  }

  adds_a_shield = order is :arrange(:add(_) | :duplicate) and shop.quarry != before.0
  if adds_a_shield or order is :keep or (order is :press(_) and shop.tool == :nozzle) {
    timeline.works.push(shop.cliff_id)
  }

  expect shop.is_work() == timeline.works.has(shop.cliff_id)
  expect shop.status().can_undo != timeline.past.is_empty()
  expect shop.status().can_redo != timeline.future.is_empty()
}

fn step_and_check(edit shop: Workshop) {
  before = shop.quarry.cliff.cores
  shop.step()
  for cell, core in shop.quarry.cliff.cores {
    if core == before[cell] { continue }
    expect (core & ~before[cell]) == 0
    expect not cliff.is_shielded(shop.quarry.shields, cell)
  }
}

// Few drawn places are on the cliff, so this moves them to the middle, where shields start.
fn near_middle(order: Order, right: i8, down: i8) -> Order {
  at = vec2(192, 120) + vec2(F32(right), F32(down)) / 3
  match order {
    :point(_) => :point(at)
    :press(_) => :press(at)
    else => order
  }
}

test "orders in mid-stroke spare shielded rock, and undo exactly" (moves: [(Order, i8, i8); 8]) {
  set_time_limit(3m)
  var shop = Workshop(1), timeline = Timeline {}
  obey_and_check(edit shop, edit timeline, :arrange(:add(:column)))
  obey_and_check(edit shop, edit timeline, :press(vec2(198, 120)))
  while shop.quarry.carved() == 0 { shop.step() }

  for (order, right, down) in moves {
    obey_and_check(edit shop, edit timeline, near_middle(order, right, down))
    for _ in 0..4 { step_and_check(edit shop) }
  }

  undo_and_redo_all(edit shop, edit timeline)
}

fn undo_and_redo_all(edit shop: Workshop, edit timeline: Timeline) {
  while not timeline.past.is_empty() { obey_and_check(edit shop, edit timeline, :undo) }
  expect not shop.status().can_undo and (shop.quarry.carved() == 0 or timeline.was_cleared)
  while not timeline.future.is_empty() { obey_and_check(edit shop, edit timeline, :redo) }
}

test "only a change to the shields is a step of undo" (moves: [(Order, i8, Bool); 4]) {
  set_time_limit(3m)
  var shop = Workshop(1), timeline = Timeline {}
  obey_and_check(edit shop, edit timeline, :arrange(:add(:beam)))
  for (order, right, is_dragged) in moves {
    at = vec2(192 + F32(right) / 2, 120)
    pull = vec2(0, if is_dragged { 3 } else { 0 })
    gesture = [Order.pick(:shields), :press(at), :point(at + pull), :point(at + pull * 2), :release]
    obey_and_check(edit shop, edit timeline, near_middle(order, right, 0))
    for part in gesture { obey_and_check(edit shop, edit timeline, part) }
  }

  undo_and_redo_all(edit shop, edit timeline)
}

fn save(edit shop: Workshop) -> List<Snapshot> {
  shop.draft()
  shop.take_drafts()
}

test "a work is drafted as it's left, and coming back to it is no change" {
  var shop = Workshop(1)
  blast(edit shop, vec2(100, 100))
  run(edit shop, 3)
  work = shop.snapshot()
  shop.obey(each(Order.new_cliff, :commission(:arcade)))
  run(edit shop, 2)
  expect save(edit shop) == [work]

  shop.obey(:undo)
  run(edit shop, 1)
  expect shop.snapshot() == work and save(edit shop).is_empty()
  shop.obey(:undo)
  expect save(edit shop) is [bare]
    and bare.cliff_id == work.cliff_id
    and bare.site.quarry.carved() == 0
}

test "a work opens at rest with nothing to undo, and looking it over leaves nothing to save" {
  var shop = Workshop(1)
  run(edit shop, 2)
  site = Carving.of(shop.snapshot().site).restore() else panic("it was refused")
  shop.obey(:press(vec2(100, 100)))
  shop.open(Snapshot { cliff_id: :opened(0), site })
  expect shop.take_drafts() is [left] and left.cliff_id == :begun(0)
  expect shop.status()
    is Status { mason: :waiting(:treasury), is_blowing: false, can_undo: false, .. }

  drag(edit shop, vec2(108, 189), vec2(108, 189))
  for order in [Order.pick(:light), :press(vec2(9, 9)), :release, :keep, :undo] { shop.obey(order) }
  run(edit shop, 1)
  expect shop.quarry.cliff == site.quarry.cliff and save(edit shop).is_empty()
}

// Choosing a shield only changes their order, and isn't saved by itself.
fn kept_of(work: Snapshot) -> Carving {
  var kept = Carving.of(work.site)
  kept.shields.sort_by(
    piece => "{piece.center.x} {piece.center.y} {piece.half.x} {piece.half.y} {piece.turn} {piece.shape.name} {piece.is_stencil} {piece.owner.name}"
  )
  kept
}

test "the last draft of each work is that work as it was last seen" (
  moves: [(Order, i8, Bool); 6],
) {
  set_time_limit(5m)
  var shop = Workshop(1), seen = Map<CliffId, Snapshot>(), saved = Map<CliffId, Snapshot>()
  shop.obey(:press(vec2(192, 120)))
  while shop.quarry.carved() == 0 { shop.step() }
  for (order, right, is_due) in moves {
    if shop.is_work() { seen[shop.cliff_id] = shop.snapshot() }
    if is_due { shop.draft() }
    shop.obey(near_middle(order, right, 0))
    for _ in 0..3 { shop.step() }
  }

  if shop.is_work() { seen[shop.cliff_id] = shop.snapshot() }
  for draft in save(edit shop) { saved[draft.cliff_id] = draft }
  expect saved.size == seen.size
  for id, work in seen {
    expect saved.get(id) is some(draft) and kept_of(draft) == kept_of(work)
    expect Carving.of(work.site).restore() is not none
  }
}

// A new page, which opens the work in hand from the file that it would be saved as.
fn reloaded(edit shop: Workshop) -> Workshop {
  [draft] = save(edit shop) else panic("there should be just one draft")
  file = Work.of(Carving.of(draft.site), "Cliff 1", Clock.now()).file()
  var next = Workshop(1)
  next.open(Snapshot { cliff_id: :opened(0), site: Work.read(file)?.site() else panic("refused") })
  next
}

test "the mason shelves nothing, but a Treasury that's kept stands, and comes back whole" {
  set_time_limit(3m)
  var shop = Workshop(1)
  let_mason_finish(edit shop)
  run(edit shop, 5)
  expect save(edit shop).is_empty()
  shop.obey(:keep)
  run(edit shop, 60)
  back = reloaded(edit shop)
  expect back.quarry.tally() == quarry.Tally { carved: 374_843, airborne: 0, settled: 374_843 }
  expect back.quarry.cliff == shop.quarry.cliff and back.quarry.drift == shop.quarry.drift
}

test "a mason that's saved as it blows waits, and then finishes around the person's disc" {
  set_time_limit(3m)
  var first = Workshop(1)
  run(edit first, 1)
  first.obey(:arrange(:add(:disc)))
  drag(edit first, vec2(192, 120), vec2(192, 80))
  first.obey(:recall_mason)
  run(edit first, 25)
  while not first.status().is_blowing { first.step() }

  var shop = reloaded(edit first)
  run(edit shop, 2)
  expect shop.status().mason == :waiting(:treasury)
  expect shop.quarry.tally().settled == shop.quarry.carved() == first.quarry.carved()
  expect shop.quarry.carved() > 0
  shop.obey(:recall_mason)
  expect shop.status().mason == first.status().mason
  let_mason_finish(edit shop)
  run(edit shop, 40)
  disc = Shield(:disc, vec2(192, 80))
  expect shop.quarry.shields == [disc] and cells_cut_under(shop, disc) == 0
  expect shop.status().mason == :away and shop.quarry.carved() > 300_000
}

fn blow_and_let_land(edit shop: Workshop, x: F32) {
  for order in [Order.pick(:nozzle), :press(vec2(x, 150))] { shop.obey(order) }
  run(edit shop, 3)
  for order in [Order.release, :pick(:light)] { shop.obey(order) }
  while not shop.quarry.grains.is_empty() { shop.step() }
}

test "a sweep banks the sand at both ends, spares the rock and a low disc, and is one step of undo" {
  var shop = Workshop(1)
  shop.obey(:new_cliff)
  if each(false, true) {
    shop.obey(:arrange(:add(:disc)))
    drag(edit shop, vec2(192, 120), vec2(192, 232))
  }

  expect not shop.status().can_sweep
  blow_and_let_land(edit shop, 192)
  heaped = shop.quarry
  expect shop.status().can_sweep

  // The second finds nothing to sweep, so it's no step.
  for _ in 0..2 { shop.obey(:sweep) }
  swept = shop.quarry
  expect_tidy(swept.drift)
  expect spread(swept.drift) is (left, 0, right) and left > 2000 and right > 2000
  expect swept.cliff == heaped.cliff and swept.shields == heaped.shields
  expect swept.tally() == heaped.tally() and not shop.status().can_sweep

  shop.obey(:undo)
  expect shop.quarry == heaped and shop.status().can_sweep
  shop.obey(:redo)
  expect shop.quarry == swept
}

test "sand from the left goes left, and a later sweep to the right leaves that bank as it was" {
  var shop = Workshop(1)
  shop.obey(:new_cliff)
  blow_and_let_land(edit shop, 60)
  shop.obey(:sweep)
  (first, left) = (shop.quarry.drift, shop.quarry.carved())
  expect spread(first) == (left, 0, 0)

  blow_and_let_land(edit shop, 320)
  right = shop.quarry.carved() - left
  expect spread(shop.quarry.drift) == (left, right, 0) and shop.status().can_sweep
  shop.obey(:sweep)
  expect spread(shop.quarry.drift) == (left, 0, right)
  expect same_between(shop.quarry.drift, first, -96, 0)
}

test "a sweep is a change to a work, and so is undoing it, but not one with nothing to sweep" {
  var shop = Workshop(1)
  blow_and_let_land(edit shop, 192)
  _ = save(edit shop)
  for order in [Order.sweep, :undo, :redo] {
    shop.obey(order)
    expect reloaded(edit shop).quarry.drift == shop.quarry.drift
  }

  shop.obey(:sweep)
  expect save(edit shop).is_empty()
}

test "a Treasury that's swept is shown for just as long, and is no work until it's kept" {
  set_time_limit(3m)
  var shop = Workshop(1)
  while shop.status().mason is :working(_, _) { shop.step() }
  run(edit shop, 10)
  expect spread(shop.quarry.drift).1 > 370_000 and not shop.status().can_undo
  shop.obey(:sweep)
  expect_tidy(shop.quarry.drift)
  expect not shop.is_work() and save(edit shop).is_empty()

  var kept = copy shop
  kept.obey(:keep)
  expect Work.of(Carving.of(kept.snapshot().site), "Cliff 1", Clock.now()).label.carved == 374_843
  back = reloaded(edit kept)
  expect back.quarry.drift == shop.quarry.drift
  expect back.quarry.tally() == quarry.Tally { carved: 374_843, airborne: 0, settled: 374_843 }

  for _ in 1..20 * 60 { shop.step() }
  expect shop.quarry.carved() == 374_843 and shop.tool == :light
  shop.step()
  expect shop.status().mason is :working(:arcade, _) and shop.quarry.drift == drift.Drift()
}

test "sweeps among other orders undo exactly, while sand is landing" (
  moves: [(Order, i8, Bool); 4],
) {
  set_time_limit(5m)
  var shop = Workshop(1), timeline = Timeline {}
  obey_and_check(edit shop, edit timeline, :set_jet(Jet { spread: 2 }))
  obey_and_check(edit shop, edit timeline, :press(vec2(192, 235)))
  while not shop.status().can_sweep { shop.step() }

  for (order, right, is_swept) in moves {
    obey_and_check(edit shop, edit timeline, near_middle(order, right, 0))
    if is_swept { obey_and_check(edit shop, edit timeline, :sweep) }
    for _ in 0..4 { shop.step() }
  }

  expect Carving.of(shop.snapshot().site).restore() is not none
  undo_and_redo_all(edit shop, edit timeline)
}
