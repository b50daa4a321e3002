// The light that everything is seen by.
import shading { Rgb, Vec2, Vec3, direction, exp, mix, rgb, vec2 }
import ../rules/slab

// `toward` points at the sun. `dusk` runs from 0, in the light that suits work, to 1.
pub data Light { toward: Vec3, sun: Rgb, sky: Rgb, dusk: F32 }

// `bearing` is the way across the face that the sun lies. At dusk it sinks toward the plane of the
// face, so that its light rakes the carving.
pub fn Light.new(bearing: F32, dusk: F32) -> Light {
  height = direction(mix(0.72, 0.33, dusk))
  Light {
    toward: Vec3.of(direction(bearing) * height.x, -height.y),
    sun: rgb(1.55, 1.38, 1.15).mix(rgb(2.9, 1.9, 1.05), dusk),
    sky: rgb(0.46, 0.42, 0.52).mix(rgb(0.14, 0.14, 0.3), dusk),
    dusk,
  }
}

// A low sun's light dies away across the face.
pub fn Light.sun_at(self, at: Vec2) -> Rgb {
  sunward = (at - vec2(slab.width, slab.height) / 2).dot(@toward.xy())
  @sun * exp(sunward * @dusk / 230)
}

// The light that falls on a surface with nothing to shade it.
pub fn Light.on(self, normal: Vec3) -> Rgb { @sky + @sun * max(normal.dot(@toward), 0) }

// Lets bright colors fade gently to white, as they do on film.
pub fn expose(color: Rgb) -> Rgb {
  color.map(amount => (1 - exp(max(amount, 0) * -1.7)).pow(1.25))
}
