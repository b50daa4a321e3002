// What a sweep does to a cliff, a work and the mason's showing.
import shading { vec2 }
import ../rules/drift { expect_tidy, same_between, spread }
import ../rules/quarry
import ../shelf/carving { Carving }
import ../shelf/work { Work }
import ./workshop {
  Order, Snapshot, Workshop, file_of_draft, let_mason_finish, opened_from, drag, reloaded, run,
  save, snapshot_of,
}

fn blow_and_let_land(edit shop: Workshop, x: F32) {
  for order in [Order.pick(:nozzle), :press(vec2(x, 150))] { shop.obey(order) }
  run(edit shop, 3)
  for order in [Order.release, :pick(:light)] { shop.obey(order) }
  while not shop.quarry.grains.is_empty() { shop.step() }
}

test "a sweep banks the sand at both ends, spares the rock and a low disc, and is one step of undo" {
  var shop = Workshop(1)
  shop.obey(:new_cliff)
  if each(false, true) {
    shop.obey(:arrange(:add(:disc)))
    drag(edit shop, vec2(192, 120), vec2(192, 232))
  }

  expect not shop.status().can_sweep
  blow_and_let_land(edit shop, 192)
  heaped = shop.quarry
  expect shop.status().can_sweep

  // The second finds nothing to sweep, so it's no step.
  for _ in 0..2 { shop.obey(:sweep) }
  swept = shop.quarry
  expect_tidy(swept.drift)
  expect spread(swept.drift) is (left, 0, right) and left > 2000 and right > 2000
  expect swept.cliff == heaped.cliff and swept.shields == heaped.shields
  expect swept.tally() == heaped.tally() and not shop.status().can_sweep

  shop.obey(:undo)
  expect shop.quarry == heaped and shop.status().can_sweep
  shop.obey(:redo)
  expect shop.quarry == swept
}

test "sand from the left goes left, and a later sweep to the right leaves that bank as it was" {
  var shop = Workshop(1)
  shop.obey(:new_cliff)
  blow_and_let_land(edit shop, 60)
  shop.obey(:sweep)
  (first, left) = (shop.quarry.drift, shop.quarry.carved())
  expect spread(first) == (left, 0, 0)

  blow_and_let_land(edit shop, 320)
  right = shop.quarry.carved() - left
  expect spread(shop.quarry.drift) == (left, right, 0) and shop.status().can_sweep
  shop.obey(:sweep)
  expect spread(shop.quarry.drift) == (left, 0, right)
  expect same_between(shop.quarry.drift, first, -96, 0)
}

test "a sweep is a change to a work, and so is undoing it, but not one with nothing to sweep" {
  var shop = Workshop(1)
  blow_and_let_land(edit shop, 192)
  _ = save(edit shop)
  for order in [Order.sweep, :undo, :redo] {
    shop.obey(order)
    expect reloaded(edit shop).quarry.drift == shop.quarry.drift
  }

  shop.obey(:sweep)
  expect save(edit shop).is_empty()
}

test "a Treasury that's swept is shown for just as long, and is no work until it's kept" {
  set_time_limit(3m)
  var shop = Workshop(1)
  while shop.status().mason is :working(_, _) { shop.step() }
  run(edit shop, 10)
  expect spread(shop.quarry.drift).1 > 370_000 and not shop.status().can_undo
  shop.obey(:sweep)
  expect_tidy(shop.quarry.drift)
  expect not shop.is_work() and save(edit shop).is_empty()

  var kept = copy shop
  kept.obey(:keep)
  expect Work.of(Carving.of(snapshot_of(kept).site), "Cliff 1", Clock.now()).label.carved == 374_843
  back = reloaded(edit kept)
  expect back.quarry.drift == shop.quarry.drift
  expect back.quarry.tally() == quarry.Tally { carved: 374_843, airborne: 0, settled: 374_843 }

  for _ in 1..20 * 60 { shop.step() }
  expect shop.quarry.carved() == 374_843 and shop.tool == :light
  shop.step()
  expect shop.status().mason is :working(:arcade, _) and shop.quarry.drift == drift.Drift()
}

// The file's last four bytes are its body's checksum, so these figures pin every byte of that.
test "a Treasury's file has the bytes that it always had, swept or not, and opens again" {
  set_time_limit(3m)
  var shop = Workshop(1)
  let_mason_finish(edit shop)
  while not shop.quarry.grains.is_empty() { shop.step() }
  shop.obey(:keep)
  for (swept_away, checksum) in [(0, u32(126_382_103)), (303_695, u32(2_940_338_890))] {
    file = file_of_draft(edit shop)
    expect shop.quarry.drift.swept_away == swept_away and file.le32(file.size - 4) == checksum
    expect opened_from(file).quarry.tally()
      == quarry.Tally { carved: 374_843, airborne: 0, settled: 374_843 }
    shop.obey(:sweep)
  }
}
