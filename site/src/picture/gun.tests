import ./stage

fn Rod.way(self) -> Vec2 { (@to - @from).normalize_or_zero() }

fn bend(from: Vec2, to: Vec2) -> F32 { from.cross(to).atan2(from.dot(to)).abs() }

test "at every heading the hose leaves in line, never bends tightly, and hangs out of sight" {
  camera = stage.camera(each(F32(2), F32(0.5)))
  start = each(vec2(192, 120), vec2(-60, -90), vec2(440, 300))
  for degrees in 0..360 {
    backward = direction(F32(degrees).to_radians())
    pieces = hose(start, backward, camera)
    expect pieces[0].from == start and bend(backward, pieces[0].way()) < 0.01
    for k in 1..pieces.size {
      // It would go round a circle of 20 cells' radius, and has no gaps.
      stride = pieces[k].from - pieces[k - 1].from
      expect bend(pieces[k - 1].way(), pieces[k].way()) < min(stride.length(), 4) / 20
      expect bend(stride, pieces[k - 1].way()) < 0.01
      expect stride.length() < (pieces[k - 1].to - pieces[k - 1].from).length()
    }

    expect pieces.last() is some(end) and end.to.y > camera.top_left.y + camera.size.y
  }
}

test "the hose stays on one side while a downward stroke wavers" {
  for degrees in 255..=285 {
    pieces = hose(vec2(192, 120), direction(F32(degrees).to_radians()), stage.camera(2))
    expect pieces[pieces.size - 1].from.x > 210
  }
}
