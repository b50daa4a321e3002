import math { tau }

const middle = vec2(100, 100)

// Has a # for each place that the rubber covers, and a dot for each that it doesn't.
fn trace(shield: Shield, places: [Vec2]) -> Text {
  places.map(at => if shield.covers(at) { "#" } else { "." }).join("")
}

// Draws the rubber as nine rows of nine marks.
fn sketch(shield: Shield) -> List<Text> {
  List.filled_by(9, row => {
    offsets = List.filled_by(9, column => vec2(F32(column - 4), F32(row - 4)))
    trace(shield, offsets.map(offset => middle + offset * shield.reach() / 4.5))
  })
}

test "an arch is round on top and square below" {
  arch = sketch(Shield { shape: :arch, center: middle, half: vec2(20, 20) })
  expect [arch[0], arch[1], arch[8]] == ["..#####..", ".#######.", "#########"]
}

test "a gable and steps both narrow toward the top" {
  (gable, steps) = (sketch(Shield(:gable, middle)), sketch(Shield(:steps, middle)))
  expect [gable[0], gable[4], gable[8]] == ["....#....", "..#####..", "#########"]
  expect [steps[0], steps[3], steps[8]] == ["...###...", "..#####..", "#########"]
}

test "a column is widest at its ends, and an urn at its belly" {
  (column, urn) = (sketch(Shield(:column, middle)), sketch(Shield(:urn, middle)))
  expect [column[0], column[4], column[8]] == ["#########", "..#####..", "#########"]
  expect [urn[1], urn[4], urn[7]] == ["...###...", "#########", "...###..."]
}

test "a beam fills its box, and a disc the ellipse inside it" (width: u8, height: u8) {
  half = vec2(F32(width) + 2, F32(height) + 2)
  expect sketch(Shield { shape: :beam, center: middle, half }).all(row => row == "#########")
  expect sketch(Shield { shape: :disc, center: middle, half }).join("\n") == """
    ..#####..
    .#######.
    #########
    #########
    #########
    #########
    #########
    .#######.
    ..#####..
    """
}

test "a comb has a tooth in every eight cells, so a longer one has more" {
  (width, teeth) = each((32, 4), (96, 12))
  comb = Shield { shape: :comb, center: middle, half: vec2(F32(width), 8) / 2 }
  for y in 0..8 {
    row = List.filled_by(width, x => middle - comb.half + vec2(F32(x), F32(y)) + 0.5)
    expect trace(comb, row) == "..####..".repeat(teeth)
  }
}

test "a rosette has eight petals around a solid heart" {
  rosette = Shield(:rosette, middle)
  expect trace(rosette, ring(13)) == "########".repeat(8)
  expect trace(rosette, ring(18)) == "###...##".repeat(8)
  expect trace(rosette, ring(21)) == "##.....#".repeat(8)
  expect trace(rosette, ring(23)) == "........".repeat(8)
}

fn ring(radius: F32) -> List<Vec2> {
  List.filled_by(64, k => middle + direction(F32(k) * tau / 64) * radius)
}

test "each shape is the same on both sides, and stays in its box" (shape: Shape, x: i8, y: i8) {
  solid = Shield(shape, middle)
  offset = vec2(F32(x) + 0.37, F32(y) + 0.41) * solid.half / 100
  is_covered = solid.covers(middle + offset)
  expect is_covered == solid.covers(middle + offset * vec2(-1, 1))
  if not (-100 <= x < 100 and -100 <= y < 100) { expect not is_covered }
}

test "a stencil covers just what its shape leaves bare" (shape: Shape, x: i8, y: i8) {
  solid = Shield(shape, middle)
  stencil = Shield { ..solid, is_stencil: true }
  offset = vec2(F32(x) + 0.37, F32(y) + 0.41) / 2
  is_on_sheet = shapes.box(offset, solid.half + stencil_margin) < 0
  expect stencil.covers(middle + offset) == (is_on_sheet and not solid.covers(middle + offset))
}

test "a shield turns clockwise about its center" {
  beam = Shield { ..Shield(:beam, middle), turn: tau / 8 }
  expect beam.covers(middle + vec2(30, 30))
  expect not beam.covers(middle + vec2(30, -30)) and not beam.covers(middle + vec2(30, 0))
}
