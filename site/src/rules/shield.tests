import math { tau }

const middle = vec2(100, 100)

// Draws the rubber as nine rows of nine marks.
fn sketch(shield: Shield) -> List<Text> {
  List.filled_by(9, row => {
    marks = List.filled_by(9, column => {
      at = middle + vec2(F32(column - 4), F32(row - 4)) * shield.reach() / 4.5
      if shield.covers(at) { "#" } else { "." }
    })

    marks.join("")
  })
}

test "an arch is round on top and square below" {
  arch = sketch(Shield { shape: :arch, center: middle, half: vec2(20, 20) })
  expect [arch[0], arch[1], arch[8]] == ["..#####..", ".#######.", "#########"]
}

test "a gable and steps both narrow toward the top" {
  (gable, steps) = (sketch(Shield(:gable, middle)), sketch(Shield(:steps, middle)))
  expect [gable[0], gable[4], gable[8]] == ["....#....", "..#####..", "#########"]
  expect [steps[0], steps[3], steps[8]] == ["...###...", "..#####..", "#########"]
}

test "a column is widest at its ends, and an urn at its belly" {
  (column, urn) = (sketch(Shield(:column, middle)), sketch(Shield(:urn, middle)))
  expect [column[0], column[4], column[8]] == ["#########", "..#####..", "#########"]
  expect [urn[1], urn[4], urn[7]] == ["...###...", "#########", "...###..."]
}

test "a stencil covers just what its shape leaves bare" (shape: Shape, x: i8, y: i8) {
  solid = Shield(shape, middle)
  stencil = Shield { ..solid, is_stencil: true }
  offset = vec2(F32(x) + 0.37, F32(y) + 0.41) / 2
  is_on_sheet = shapes.box(offset, solid.half + stencil_margin) < 0
  expect stencil.covers(middle + offset) == (is_on_sheet and not solid.covers(middle + offset))
}

test "a shield turns clockwise about its center" {
  beam = Shield { ..Shield(:beam, middle), turn: tau / 8 }
  expect beam.covers(middle + vec2(30, 30))
  expect not beam.covers(middle + vec2(30, -30)) and not beam.covers(middle + vec2(30, 0))
}
