// Where the slab stands in the window.
import shading { Camera2d, Vec2, vec2 }
import ../rules/slab

// The part of the world that any window shows.
const least = vec2(slab.width + 8, slab.height + 32)

// `aspect` is the window's width over its height. A tall window gets more sky than ground.
pub fn camera(aspect: F32) -> Camera2d {
  height = max(least.y, least.x / aspect)
  size = vec2(height * aspect, height)
  Camera2d { top_left: vec2((slab.width - size.x) / 2, -8 - (height - least.y) * 0.7), size }
}

// A place on the slab, as a place in a texture that covers it.
pub fn slab_uv(at: Vec2) -> Vec2 { at / vec2(slab.width, slab.height) }
