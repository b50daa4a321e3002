// Turns what a person's hand does on the picture into orders.
import shading { Vec2, vec2 }
import ./picture/stage
import ./session { give }

// The place on the slab that the pointer is over.
fn place_of(event: PointerEvent) -> Vec2 {
  size = vec2(F32(max(event.width, 1.0)), F32(max(event.height, 1.0)))
  camera = stage.camera(size.x / size.y)
  camera.top_left + vec2(F32(event.x), F32(event.y)) / size * camera.size
}

// Only one pointer works at a time, or a second finger would jerk the jet across the carving.
var pressed_by: Int? = none

pub fn press(event: PointerEvent) {
  if event.button != 0 or is_stray(event) { return }
  @pressed_by = event.id
  give(:press(place_of(event)))
}

pub fn follow(event: PointerEvent) {
  if not is_stray(event) { give(:point(place_of(event))) }
}

pub fn release(event: PointerEvent) {
  if is_stray(event) { return }
  @pressed_by = none
  give(:release)
}

fn is_stray(event: PointerEvent) -> Bool { @pressed_by is some(id) and id != event.id }
