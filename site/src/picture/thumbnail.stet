// A small picture of a carving, for the shelf. It's painted without the GPU, so a work that isn't
// on the screen can have one. The shields are left out, since they'd hide the work.
import shading { Rgb, Vec3, clamp, exp, srgb }
import ../rules/slab
import ../rules/strata { Strata }
import ./light
import ./sandstone

const cells_per_pixel = 3
pub const width = slab.width / cells_per_pixel
pub const height = slab.height / cells_per_pixel

const sky = srgb(0x8fa6c4)

// The red, green and blue of each pixel, in rows from the top left.
pub type Thumbnail = List<u8> where it.size == width * height * 3

pub fn paint(beds: Strata, cores: [u32]) -> Thumbnail {
  var pixels = List<u8>()
  for y in 0..height {
    for x in 0..width {
      color = color_at(beds, cores, x * cells_per_pixel + 1, y * cells_per_pixel + 1).to_srgb()
      for amount in [color.r, color.g, color.b] {
        pixels.push(u8((amount * 255).to_int_clamped(0, 255)))
      }
    }
  }

  pixels
}

// Rock is darker the deeper it lies, and darker again below and to the right of an edge.
fn color_at(beds: Strata, cores: [u32], x: Int, y: Int) -> Rgb {
  depth = depth_at(cores, x, y) else return sky
  sunward = depth_at(cores, x - 2, y - 2) else depth
  lit = exp(depth * -0.1) * clamp(1 + (sunward - depth) * 0.1, 0.45, 1.3)
  light.expose(sandstone.color_within(beds, Vec3 { x: F32(x), y: F32(y), z: depth }) * (lit * 1.3))
}

fn depth_at(cores: [u32], x: Int, y: Int) -> F32? {
  core = cores[try slab.cell_at(x, y)]
  if core == 0 { none } else { F32(core.trailing_zeros()) }
}
