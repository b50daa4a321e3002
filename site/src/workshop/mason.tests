// How the mason shares a cliff with a person.
import shading { vec2 }
import ../rules/shield { Shield }
import ../rules/slab
import ./workshop { Status, Workshop, blast, cells_cut_under, drag, let_mason_finish, run }

fn depth_at(shop: Workshop, x: Int, y: Int) -> Int {
  shop.quarry.cliff.cores[y * slab.width + x].trailing_zeros()
}

test "a press takes the nozzle from the mason, who waits to be called back" {
  var shop = Workshop(1)
  run(edit shop, 2)
  shop.obey(:point(vec2(50, 50)))
  expect shop.status().mason == :working(:treasury, "freeing six columns")
  expect shop.status().is_blowing

  blast(edit shop, vec2(60, 100))
  expect shop.status().mason == :waiting(:treasury) and shop.nozzle().aim == vec2(60, 100)
  expect not shop.status().is_blowing
  carved = shop.quarry.carved()
  shop.obey(:arrange(:remove_all))
  run(edit shop, 2)
  expect shop.quarry.carved() == carved

  shop.obey(:recall_mason)
  run(edit shop, 3)
  expect shop.status().shield_count == 7 and shop.quarry.carved() > carved
  shop.obey(:undo)
  expect shop.status().shield_count == 0 and shop.quarry.carved() == carved
  expect shop.status().mason == :waiting(:treasury)
}

test "the mason shows a finished carving, and then begins the next on a new cliff" {
  set_time_limit(3m)
  var shop = Workshop(255)
  let_mason_finish(edit shop)
  run(edit shop, 25)
  expect shop.sun.dusk() == 1 and shop.quarry.carved() > 150_000
  run(edit shop, 9)
  expect shop.status().mason is :working(:arcade, _)
  expect shop.sun.dusk() == 0 and shop.quarry.carved() < 30_000
}

test "the mason doesn't discard a cliff that the person has carved" {
  set_time_limit(3m)
  var shop = Workshop(1)
  blast(edit shop, vec2(60, 100))
  shop.obey(:recall_mason)
  let_mason_finish(edit shop)
  run(edit shop, 90)
  expect shop.tool == :light and shop.quarry.carved() > 150_000
}

test "the mason carves around a person's disc, and leaves it where it lay" {
  set_time_limit(3m)
  var shop = Workshop(1)
  run(edit shop, 1)
  shop.obey(:arrange(:add(:disc)))
  drag(edit shop, vec2(192, 120), vec2(192, 80))
  run(edit shop, 3)
  shop.obey(:recall_mason)
  let_mason_finish(edit shop)

  disc = Shield(:disc, vec2(192, 80))
  expect cells_cut_under(shop, disc) == 0
  expect shop.quarry.shields == [disc]
  expect [123, 192, 261].all(x => depth_at(shop, x, 215) >= 26)
}

test "the limit of ten is of the person's own shields, and the mason adds its own to them" {
  set_time_limit(3m)
  var shop = Workshop(1)
  run(edit shop, 1)
  shop.obey(:pick(:shields))
  expect shop.status() is Status { shield_count: 7, own_shield_count: 0, .. }
  for _ in 0..11 { shop.obey(:arrange(:add(:disc))) }
  expect shop.status() is Status { shield_count: 17, own_shield_count: 10, .. }

  shop.obey(:recall_mason)
  run(edit shop, 2)
  expect shop.status().mason == :working(:treasury, "freeing six columns")
  expect shop.status().shield_count == 17
  let_mason_finish(edit shop)
  expect shop.quarry.shields == List.filled(10, Shield(:disc, vec2(192, 120)))

  run(edit shop, 31)
  expect shop.status().mason == :away and shop.status().own_shield_count == 10
}

test "the mason passes over a portico that's wholly covered, and carves the upper storey" {
  set_time_limit(3m)
  var shop = Workshop(1)
  shop.obey(:arrange(:add(:beam)))
  drag(edit shop, vec2(192, 120), vec2(192, 190))
  drag(edit shop, vec2(252, 201), vec2(302, 241))
  beam = Shield { shape: :beam, center: vec2(192, 190), half: vec2(105, 46) }
  expect shop.quarry.shields == [beam]

  shop.obey(:recall_mason)
  run(edit shop, 4)
  expect shop.status().mason == :working(:treasury, "raising the pediment")
  let_mason_finish(edit shop)
  expect cells_cut_under(shop, beam) == 0 and shop.quarry.shields == [beam]
  expect [121, 192, 263].all(x => depth_at(shop, x, 88) >= 24)
  expect shop.tool == :light
}

test "the mason lays a moved shield of its own afresh, but a copy of it is the person's" {
  var shop = Workshop(1)
  run(edit shop, 1)
  as_laid = shop.quarry.shields
  drag(edit shop, vec2(108, 189), vec2(50, 100))
  shop.obey(:arrange(:duplicate))
  shop.obey(:recall_mason)
  run(edit shop, 2)
  copied = Shield { shape: :column, center: vec2(80, 100), half: vec2(10, 44) }
  expect shop.quarry.shields == as_laid + [copied]
}
