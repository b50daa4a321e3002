// What makes a cliff a work, and what's handed over for saving.
import shading { vec2 }
import ../arranging { Change }
import ../rules/quarry
import ../rules/shield { Shield }
import ../shelf/carving { Carving }
import ./workshop {
  CliffId, Order, Snapshot, Status, Workshop, blast, cells_cut_under, drag, end_the_showing,
  let_mason_finish, near_middle, reloaded, run, save, snapshot_of,
}

test "the nozzle, a shield of one's own or keeping makes a work, which outlasts undo and the mason" {
  var shop = Workshop(1)
  run(edit shop, 1)
  shop.obey(each(Order.press(vec2(-50, 0)), :arrange(:add(:disc)), :arrange(:duplicate), :keep))
  shop.obey(:undo)
  end_the_showing(edit shop)
  expect shop.is_work() and shop.quarry.cliff.beds.seed == 1

  shop.obey(:new_cliff)
  expect not shop.is_work()
  shop.obey(:undo)
  expect shop.is_work() and shop.cliff_id == Workshop(1).cliff_id
}

test "keeping a cliff doesn't stop the mason, and handling its shields makes no work" {
  var shop = Workshop(1)
  run(edit shop, 1)
  drag(edit shop, vec2(108, 189), vec2(50, 100))
  for change in [Change.invert, :remove, :remove_all, :duplicate] { shop.obey(:arrange(change)) }
  shop.obey(:recall_mason)
  expect not shop.is_work()
  shop.obey(:keep)
  expect shop.is_work() and shop.status().mason is :working(:treasury, _)
}

test "a work is drafted as it's left, and coming back to it is no change" {
  var shop = Workshop(1)
  blast(edit shop, vec2(100, 100))
  run(edit shop, 3)
  snapshot = snapshot_of(shop)
  shop.obey(each(Order.new_cliff, :commission(:arcade)))
  run(edit shop, 2)
  expect save(edit shop) == [snapshot]

  shop.obey(:undo)
  run(edit shop, 1)
  expect snapshot_of(shop) == snapshot and save(edit shop).is_empty()
  shop.obey(:undo)
  expect save(edit shop) is [bare]
    and bare.cliff_id == snapshot.cliff_id
    and bare.site.quarry.carved() == 0
}

test "a jet that misses leaves a draft, in which the keeper will find no change" {
  var shop = Workshop(1)
  for order in [Order.new_cliff, :keep] { shop.obey(order) }
  [first] = save(edit shop) else panic("keeping should leave a draft")
  blast(edit shop, vec2(-60, 150))
  expect save(edit shop) is [second] and Carving.of(second.site) == Carving.of(first.site)
}

test "a work opens at rest with nothing to undo, and looking it over leaves nothing to save" {
  var shop = Workshop(1)
  run(edit shop, 2)
  site = Carving.of(snapshot_of(shop).site).restore() else panic("it was refused")
  shop.obey(:press(vec2(100, 100)))
  shop.open(Snapshot { cliff_id: :opened(0), site })
  expect shop.take_drafts() is [left] and left.cliff_id == :begun(0)
  expect shop.status()
    is Status { mason: :waiting(:treasury), is_blowing: false, can_undo: false, .. }

  drag(edit shop, vec2(108, 189), vec2(108, 189))
  for order in [Order.pick(:light), :press(vec2(9, 9)), :release, :keep, :undo] { shop.obey(order) }
  run(edit shop, 1)
  expect shop.quarry.cliff == site.quarry.cliff and save(edit shop).is_empty()
}

// Choosing a shield only changes their order, and isn't saved by itself.
fn kept_of(snapshot: Snapshot) -> Carving {
  var carving = Carving.of(snapshot.site)
  carving.shields.sort_by(
    piece => "{piece.center.x} {piece.center.y} {piece.half.x} {piece.half.y} {piece.turn} {piece.shape.name} {piece.is_stencil} {piece.owner.name}"
  )
  carving
}

test "the last draft of each work is that work as it was last seen" (
  moves: [(Order, i8, Bool); 6],
) {
  set_time_limit(5m)
  var shop = Workshop(1), seen = Map<CliffId, Snapshot>(), saved = Map<CliffId, Snapshot>()
  shop.obey(:press(vec2(192, 120)))
  while shop.quarry.carved() == 0 { shop.step() }
  for (order, right, is_due) in moves {
    if shop.is_work() { seen[shop.cliff_id] = snapshot_of(shop) }
    if is_due { shop.draft() }
    shop.obey(near_middle(order, right, 0))
    for _ in 0..3 { shop.step() }
  }

  if shop.is_work() { seen[shop.cliff_id] = snapshot_of(shop) }
  for draft in save(edit shop) { saved[draft.cliff_id] = draft }
  expect saved.size == seen.size
  for id, snapshot in seen {
    expect saved.get(id) is some(draft) and kept_of(draft) == kept_of(snapshot)
    expect Carving.of(snapshot.site).restore() is not none
  }
}

test "the mason shelves nothing, but a Treasury that's kept stands, and comes back whole" {
  set_time_limit(3m)
  var shop = Workshop(1)
  let_mason_finish(edit shop)
  run(edit shop, 5)
  expect save(edit shop).is_empty()
  shop.obey(:keep)
  run(edit shop, 60)
  back = reloaded(edit shop)
  expect back.quarry.tally() == quarry.Tally { carved: 374_843, airborne: 0, settled: 374_843 }
  expect back.quarry.cliff == shop.quarry.cliff and back.quarry.drift == shop.quarry.drift
}

test "a mason that's saved as it blows waits, and then finishes around the person's disc" {
  set_time_limit(3m)
  var first = Workshop(1)
  run(edit first, 1)
  first.obey(:arrange(:add(:disc)))
  drag(edit first, vec2(192, 120), vec2(192, 80))
  first.obey(:recall_mason)
  run(edit first, 25)
  while not first.status().is_blowing { first.step() }

  var shop = reloaded(edit first)
  run(edit shop, 2)
  expect shop.status().mason == :waiting(:treasury)
  expect shop.quarry.tally().settled == shop.quarry.carved() == first.quarry.carved()
  expect shop.quarry.carved() > 0
  shop.obey(:recall_mason)
  expect shop.status().mason == first.status().mason
  let_mason_finish(edit shop)
  run(edit shop, 40)
  disc = Shield(:disc, vec2(192, 80))
  expect shop.quarry.shields == [disc] and cells_cut_under(shop, disc) == 0
  expect shop.status().mason == :away and shop.quarry.carved() > 300_000
}
