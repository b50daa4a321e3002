// Turns the cliff's bits into a smooth surface, and works out where that lies in shadow.
import gpu
import graphics { Frame, Texture }
import shading { Rgb, Vec2, Vec3, abs, exp, floor, rgb, saturate, sign, transparent, vec2, vec3 }
import ../rules/slab
import ./light { Light }
import ./shadows { depth_in }
import ./stage { slab_uv }

pub type Relief { surface: Texture, shade: Texture }

// `zoom` is how many of the window's pixels there are across a cell.
pub fn Relief.new(edit frame: Frame, cores: gpu.Buffer<u32>, lighting: Light, zoom: F32) -> Relief {
  depths = frame.render_to_texture(slab.width, slab.height, transparent, (edit pass) => {
    pass.fill(pixel => {
      trend = broad_slope(cores.items(), pixel.position_2d())
      rgb(polished_depth(cores.items(), pixel.position_2d()), trend.x, trend.y)
    })
  })

  detail = zoom.to_int_clamped(1, 3)
  (width, height) = (slab.width * detail, slab.height * detail)
  surface = frame.render_to_texture(width, height, transparent, (edit pass) => pass.fill(pixel => {
    Rgb.of(smoothed(depths, pixel.position_2d() / F32(detail)))
  }))

  shade = frame.render_to_texture(width, height, transparent, (edit pass) => pass.fill(pixel => {
    at = pixel.position_2d() / F32(detail)
    fire = if lighting.dusk > 0 { shadows.fire_glow(surface, at) * lighting.dusk } else { 0 }
    rgb(shadows.sunshine(surface, at, lighting.toward), shadows.openness(surface, at), fire)
  }))

  Relief { surface, shade }
}

pub fn Relief.depth_at(self, at: Vec2) -> F32 { depth_in(@surface, at) }

// How much deeper the surface gets for each cell to the right, and for each cell down.
pub fn Relief.slope_at(self, at: Vec2) -> Vec2 { @surface.sample(slab_uv(at)).gb() }

// The share of each kind of light that reaches a place.
pub data Exposure { sun: F32, sky: F32, fire: F32 }

pub fn Relief.exposure_at(self, at: Vec2) -> Exposure {
  shade = @shade.sample(slab_uv(at))
  Exposure { sun: shade.r, sky: shade.g, fire: shade.b }
}

// The depth of the nearest bit that's standing.
fn first_depth(cores: [u32], at: Vec2) -> F32 {
  (x, y) = (at.x.to_int_clamped(0, slab.width - 1), at.y.to_int_clamped(0, slab.height - 1))
  F32(cores[y * slab.width + x].trailing_zeros())
}

// Averages a cell with those near it that are about as deep. That hides the steps between one layer
// and the next, and leaves a shield's edge sharp.
fn polished_depth(cores: [u32], at: Vec2) -> F32 {
  own = first_depth(cores, at)
  var sum = Vec2.zero()
  for down in -2..=2 {
    for right in -2..=2 {
      offset = vec2(F32(right), F32(down))
      depth = first_depth(cores, at + offset)
      sum += vec2(depth, 1)
        * (saturate(1.7 - abs(depth - own) * 0.7) / (3 + offset.length_squared()))
    }
  }

  sum.x / sum.y
}

// The slope of the surface over a few cells each way.
fn broad_slope(cores: [u32], at: Vec2) -> Vec2 {
  var sum = Vec2.zero()
  for down in -3..=3 {
    for right in -3..=3 {
      offset = vec2(F32(right), F32(down))
      sum += offset * (first_depth(cores, at + offset) * exp(offset.length_squared() / -4.5))
    }
  }

  sum / 28
}

// The depth and its two slopes, from a quadratic B-spline through the nine nearest cells.
fn smoothed(depths: Texture, at: Vec2) -> Vec3 {
  var sum = Vec3.zero()
  for down in -1..=1 {
    for right in -1..=1 {
      center = at.map(floor) + vec2(F32(right), F32(down)) + 0.5
      (across, along) = (spline(at.x - center.x), spline(at.y - center.y))
      sum += vec3(across.x * along.x, across.y * along.x, across.x * along.y)
        * depth_in(depths, center)
    }
  }

  // A slanting edge is a staircase of cells. Taking its direction from the broad slope lights it as
  // one line, and adding a little of that slope rounds it off.
  trend = depths.sample(slab_uv(at)).gb()
  slope = trend.normalize_or_zero() * vec2(sum.y, sum.z).length() * 0.7 + trend * 0.45
  vec3(sum.x, slope.x, slope.y)
}

// The weight of a cell that's this far off, and how fast that weight changes.
fn spline(offset: F32) -> Vec2 {
  if abs(offset) < 0.5 { return vec2(0.75 - offset * offset, -2 * offset) }
  rest = 1.5 - abs(offset)
  vec2(rest * rest / 2, -rest * sign(offset))
}
