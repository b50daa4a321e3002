// Turns what a person's hand does on the picture into orders. The arrows and the space bar give the
// same ones as a pointer, so they can work any tool.
import shading { Vec2, vec2 }
import ./arranging { on_slab }
import ./picture/stage
import ./rules/slab
import ./session { give }

type Presser = pointer(id: Int) | space_bar

// Only one works at a time, or a second finger would jerk the jet across the carving.
var pressed_by: Presser? = none
var place: Vec2 = vec2(slab.width, slab.height) / 2
var is_using_keys = false

// The keys have no cursor of their own, so the picture marks their place.
pub live marker: Vec2? = if @is_using_keys { @place } else { none }

fn is_stray(presser: Presser) -> Bool { @pressed_by is some(first) and first != presser }

fn let_go(presser: Presser) {
  if @pressed_by != presser { return }
  @pressed_by = none
  give(:release)
}

// The place on the slab that the pointer is over.
fn place_of(event: PointerEvent) -> Vec2 {
  size = vec2(F32(max(event.width, 1.0)), F32(max(event.height, 1.0)))
  camera = stage.camera(size.x / size.y)
  camera.top_left + vec2(F32(event.x), F32(event.y)) / size * camera.size
}

pub fn press(event: PointerEvent) {
  if event.button != 0 or is_stray(:pointer(event.id)) { return }
  (@pressed_by, @place, @is_using_keys) = (Presser.pointer(event.id), place_of(event), false)
  give(:press(@place))
}

pub fn follow(event: PointerEvent) {
  if is_stray(:pointer(event.id)) { return }
  (@place, @is_using_keys) = (place_of(event), false)
  give(:point(@place))
}

pub fn release(event: PointerEvent) { let_go(:pointer(event.id)) }

pub fn press_key(event: KeyEvent) {
  // A Mac doesn't report a key that's let go while ⌘ is down.
  if event.meta { let_go(:space_bar) }
  if event.ctrl or event.alt or event.meta or is_stray(:space_bar) { return }
  stride: F32 = if event.shift { 1 } else { 4 }
  match event.key {
    "ArrowLeft" => nudge(vec2(-stride, 0))
    "ArrowRight" => nudge(vec2(stride, 0))
    "ArrowUp" => nudge(vec2(0, -stride))
    "ArrowDown" => nudge(vec2(0, stride))
    " " => if not event.repeat {
      @pressed_by = :space_bar
      give(:press(@place))
    }
    else => return
  }

  @is_using_keys = true
  event.prevent_default()
}

fn nudge(way: Vec2) {
  @place = on_slab(@place + way)
  give(:point(@place))
}

pub fn release_key(event: KeyEvent) {
  if event.key == " " { let_go(:space_bar) }

  // This is the Tab that brought the focus here.
  if event.key == "Tab" { @is_using_keys = true }
}

// Once a person is called away, the page may never hear them let go.
fn end_any_press() {
  if @pressed_by is some(presser) { let_go(presser) }
}

task watch_the_window {
  loop {
    await Window.wait_for(["blur", "visibilitychange"])
    end_any_press()
  }
}

pub fn lose_focus() {
  @is_using_keys = false
  end_any_press()
}

// A phone asks for a menu whenever a finger is held still, but here that's how a hole is bored.
pub fn ask_for_menu(event: PointerEvent) {
  is_long_press = (event.touch or event.pen) and @pressed_by is some(:pointer(_))
  if is_long_press { event.prevent_default() } else { end_any_press() }
}
