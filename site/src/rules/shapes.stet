// The outlines that rubber is cut to.
import shading { Vec2, abs, cos, fract, smoothstep, vec2 }

// `width` and `height` are the size of a new shield, in cells.
pub table Shape | label: Str | width: F32 | height: F32 {
  column        | "Column"   | 20         | 90
  beam          | "Beam"     | 110        | 12
  arch          | "Arch"     | 40         | 70
  gable         | "Gable"    | 110        | 28
  disc          | "Disc"     | 40         | 40
  urn           | "Urn"      | 26         | 40
  steps         | "Steps"    | 64         | 28
  comb          | "Comb"     | 96         | 8
  rosette       | "Rosette"  | 44         | 44
}

// About how far a point is outside a shape, or a negative number if it's inside. The shape is
// centered on the origin, and reaches `half` each way.
pub fn Shape.distance_to(self, point: Vec2, half: Vec2) -> F32 {
  // Every shape is the same on its left as on its right.
  at = vec2(abs(point.x), point.y)
  outline = match self {
    :column => column(at, half)
    :beam => at.x - half.x
    :arch => arch(at, half)
    :gable => (at - vec2(0, -half.y)).dot(vec2(2 * half.y, -half.x).normalize_or_zero())
    :disc => ellipse(at, half)
    :urn => urn(at, half)
    :steps => steps(at, half)
    :comb => (abs(fract(at.x / 8) - 0.5) - 0.25) * 8
    :rosette => rosette(at, half)
  }

  max(outline, box(at, half))
}

pub fn box(at: Vec2, half: Vec2) -> F32 { max(abs(at.x) - half.x, abs(at.y) - half.y) }

fn ellipse(at: Vec2, half: Vec2) -> F32 { ((at / half).length() - 1) * min(half.x, half.y) }

// A shaft that tapers upward, between a flared capital and a plinth.
fn column(at: Vec2, half: Vec2) -> F32 {
  (below_top, above_foot) = ((half.y + at.y) / half.x, (half.y - at.y) / half.x)
  shaft = 0.6 + 0.06 * at.y / half.y
  capital = smoothstep(1.4, 0.2, below_top) * 0.48
  plinth = smoothstep(0.9, 0.4, above_foot) * 0.3
  at.x - half.x * (shaft + capital + plinth)
}

fn arch(at: Vec2, half: Vec2) -> F32 {
  rise = min(half.x, 2 * half.y)
  ellipse(vec2(at.x, min(at.y + half.y - rise, 0)), vec2(half.x, rise))
}

fn urn(at: Vec2, half: Vec2) -> F32 {
  belly = ellipse(at, half * vec2(1, 0.52))
  stem = at.x - half.x * (0.26 + 0.42 * smoothstep(0.6, 1, abs(at.y) / half.y))
  min(belly, stem)
}

fn steps(at: Vec2, half: Vec2) -> F32 {
  var nearest = half.x + half.y
  for step in 1..=4 {
    (right, top) = (half.x * F32(step) / 4, half.y * (F32(step) / 2 - 1.5))
    nearest = min(nearest, max(at.x - right, top - at.y))
  }

  nearest
}

fn rosette(at: Vec2, half: Vec2) -> F32 {
  on_circle = at / half
  petal = abs(cos(on_circle.y.atan2(on_circle.x + 0.0001) * 4))
  (on_circle.length() - 0.62 - 0.38 * petal) * min(half.x, half.y) * 0.7
}
