// What's a step of undo, and what undo and redo bring back.
import shading { vec2 }
import ../rules/cliff
import ../rules/drift { spread }
import ../rules/nozzle { Jet }
import ../rules/quarry { Quarry }
import ../rules/shield { Shield, laid_by_person }
import ../shelf/carving { Carving }
import ./workshop {
  CliffId, Order, Status, Workshop, blast, end_the_showing, near_middle, run, snapshot_of,
}

test "undo takes back a stroke, and brings back a cliff that was given up" {
  var shop = Workshop(1)
  shop.obey(:new_cliff)
  blast(edit shop, vec2(100, 100))
  after_one = shop.quarry.tally()
  blast(edit shop, vec2(200, 100))
  after_two = shop.quarry.tally()
  shop.obey(:commission(:arcade))
  expect shop.quarry.carved() == 0 < after_one.carved < after_two.carved

  shop.obey(:undo)
  expect shop.quarry.tally() == after_two and shop.status().mason == :away
  shop.obey(:undo)
  expect shop.quarry.tally() == after_one
  shop.obey(:redo)
  expect shop.quarry.tally() == after_two
}

test "undo reaches back ten steps" {
  var shop = Workshop(0)
  for _ in 0..13 { shop.obey(:new_cliff) }
  while shop.status().can_undo { shop.obey(:undo) }
  expect shop.quarry.cliff.beds.seed == 3
}

test "a held Backspace, with no shield to peel, doesn't push a carving out of undo's reach" {
  var shop = Workshop(1)
  blast(edit shop, vec2(100, 100))
  carved = shop.quarry.carved()
  shop.obey(:new_cliff)
  for _ in 0..30 { shop.obey(:arrange(:remove)) }
  shop.obey(:undo)
  expect shop.quarry.carved() == carved
}

test "a stroke can still be redone after a shield has only been chosen" {
  var shop = Workshop(1)
  shop.obey(:arrange(:add(:disc)))
  shop.obey(:arrange(:duplicate))
  blast(edit shop, vec2(100, 100))
  carved = shop.quarry.carved()
  shop.obey(:undo)

  on_disc = vec2(192, 120)
  for order in [Order.pick(:shields), :press(on_disc), :point(on_disc), :release] {
    shop.obey(order)
  }

  shop.obey(:redo)
  expect shop.quarry.carved() == carved
}

test "undo and redo remember whose each shield is" {
  var shop = Workshop(1)
  disc = Shield(:disc, vec2(192, 120))
  run(edit shop, 1)
  for order in [Order.arrange(:add(:disc)), :arrange(:remove), :undo, :recall_mason] {
    shop.obey(order)
  }

  run(edit shop, 2)
  expect laid_by_person(shop.quarry.shields) == [disc] and shop.quarry.shields.size == 8
  shop.obey(:commission(:arcade))
  expect shop.quarry.shields.is_empty()
  run(edit shop, 2)
  for order in [Order.undo, :redo] { shop.obey(order) }
  expect shop.status() is Status { shield_count: 10, own_shield_count: 0, .. }

  for order in [Order.undo, :recall_mason] { shop.obey(order) }
  run(edit shop, 2)
  expect laid_by_person(shop.quarry.shields) == [disc] and shop.quarry.shields.size == 8
}

test "undo brings back a carving however many cliffs the mason has got through since" {
  var shop = Workshop(1)
  blast(edit shop, vec2(100, 100))
  carved = shop.quarry.carved()
  shop.obey(:commission(:arcade))
  for _ in 0..12 { end_the_showing(edit shop) }

  expect shop.quarry.cliff.beds.seed == 14
  while shop.status().can_undo and shop.quarry.carved() == 0 { shop.obey(:undo) }
  expect shop.quarry.carved() == carved
}

// A plain model of undo. It keeps the quarry and which cliff that is, and remembers the works
// apart.
data Timeline {
  past: List<(Quarry, CliffId)> = [],
  future: List<(Quarry, CliffId)> = [],
  works: List<CliffId> = [],
  has_dragged: Bool = false,
  was_cleared: Bool = false,
}

// Choosing a shield is no step, and a whole drag is one. So is a sweep, unless the ground is bare.
fn Timeline.is_new_step(self, order: Order, before: Quarry, shop: Workshop) -> Bool {
  match order {
    :press(_) => shop.tool == :nozzle
    :point(_) => shop.quarry != before and not @has_dragged
    :arrange(_) => shop.quarry != before
    :sweep => spread(before.drift).1 > 0
    :recall_mason => shop.status().mason != :away
    :new_cliff | :commission(_) => true
    :release | :pick(_) | :set_jet(_) | :keep | :undo | :redo | :clear_history => false
  }
}

fn obey_and_check(edit shop: Workshop, edit timeline: Timeline, order: Order) {
  before = (shop.quarry, shop.cliff_id)
  shop.obey(order)
  if order is :press(_) { timeline.has_dragged = false }
  if order is :clear_history {
    (timeline.past, timeline.future, timeline.was_cleared) = ([], [], true)
  }

  if timeline.is_new_step(order, before.0, shop) {
    timeline.past.push(before)
    timeline.future.clear()
    if order is not :sweep { timeline.has_dragged = order is :point(_) }
  }

  if order is :undo and timeline.past.pop() is some(earlier) {
    expect (shop.quarry, shop.cliff_id) == earlier
    timeline.future.push(before)
  } else if order is :redo and timeline.future.pop() is some(later) {
    expect (shop.quarry, shop.cliff_id) == later
    timeline.past.push(before)
  } else if order is :new_cliff | :commission(_) {
    expect shop.quarry.carved() == 0 and shop.quarry.cliff.beds != before.0.cliff.beds
  } else {
    expect shop.quarry.cliff == before.0.cliff and shop.quarry.grains == before.0.grains
  }

  if order is :sweep {
    expect spread(shop.quarry.drift).1 == 0 and shop.quarry.shields == before.0.shields
  }

  adds_a_shield = order is :arrange(:add(_) | :duplicate) and shop.quarry != before.0
  if adds_a_shield or order is :keep or (order is :press(_) and shop.tool == :nozzle) {
    timeline.works.push(shop.cliff_id)
  }

  expect shop.is_work() == timeline.works.has(shop.cliff_id)
  expect shop.status().can_undo != timeline.past.is_empty()
  expect shop.status().can_redo != timeline.future.is_empty()
}

fn undo_and_redo_all(edit shop: Workshop, edit timeline: Timeline) {
  while not timeline.past.is_empty() { obey_and_check(edit shop, edit timeline, :undo) }
  expect not shop.status().can_undo and (shop.quarry.carved() == 0 or timeline.was_cleared)
  while not timeline.future.is_empty() { obey_and_check(edit shop, edit timeline, :redo) }
}

fn step_and_check(edit shop: Workshop) {
  before = shop.quarry.cliff.cores
  shop.step()
  for cell, core in shop.quarry.cliff.cores {
    if core == before[cell] { continue }
    expect (core & ~before[cell]) == 0
    expect not cliff.is_shielded(shop.quarry.shields, cell)
  }
}

test "orders in mid-stroke spare shielded rock, and undo exactly" (moves: [(Order, i8, i8); 8]) {
  set_time_limit(3m)
  var shop = Workshop(1), timeline = Timeline {}
  obey_and_check(edit shop, edit timeline, :arrange(:add(:column)))
  obey_and_check(edit shop, edit timeline, :press(vec2(198, 120)))
  while shop.quarry.carved() == 0 { shop.step() }

  for (order, right, down) in moves {
    obey_and_check(edit shop, edit timeline, near_middle(order, right, down))
    for _ in 0..4 { step_and_check(edit shop) }
  }

  undo_and_redo_all(edit shop, edit timeline)
}

test "only a change to the shields is a step of undo" (moves: [(Order, i8, Bool); 4]) {
  set_time_limit(3m)
  var shop = Workshop(1), timeline = Timeline {}
  obey_and_check(edit shop, edit timeline, :arrange(:add(:beam)))
  for (order, right, is_dragged) in moves {
    at = vec2(192 + F32(right) / 2, 120)
    pull = vec2(0, if is_dragged { 3 } else { 0 })
    gesture = [Order.pick(:shields), :press(at), :point(at + pull), :point(at + pull * 2), :release]
    obey_and_check(edit shop, edit timeline, near_middle(order, right, 0))
    for part in gesture { obey_and_check(edit shop, edit timeline, part) }
  }

  undo_and_redo_all(edit shop, edit timeline)
}

test "sweeps among other orders undo exactly, while sand is landing" (
  moves: [(Order, i8, Bool); 4],
) {
  set_time_limit(5m)
  var shop = Workshop(1), timeline = Timeline {}
  obey_and_check(edit shop, edit timeline, :set_jet(Jet { spread: 2 }))
  obey_and_check(edit shop, edit timeline, :press(vec2(192, 235)))
  while not shop.status().can_sweep { shop.step() }

  for (order, right, is_swept) in moves {
    obey_and_check(edit shop, edit timeline, near_middle(order, right, 0))
    if is_swept { obey_and_check(edit shop, edit timeline, :sweep) }
    for _ in 0..4 { shop.step() }
  }

  expect Carving.of(snapshot_of(shop).site).restore() is not none
  undo_and_redo_all(edit shop, edit timeline)
}
