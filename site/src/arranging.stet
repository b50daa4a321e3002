// Laying shields on the cliff by hand. The top one, which is last in the list, is the one that's
// chosen, and has the handles.
import math { tau }
import shading { Vec2, abs, round, vec2 }
import ./rules/shapes { Shape }
import ./rules/shield { Shield, laid_by_person }
import ./rules/slab

// The mason's shields don't count toward this.
pub const most_shields = 10

const slab_size = vec2(slab.width, slab.height)
const handle_reach: F32 = 8
const snap_distance: F32 = 2.5
const turn_notch: F32 = tau / 24

pub type Change = add(Shape) | duplicate | invert | remove | remove_all

pub fn apply(edit shields: List<Shield>, change: Change) {
  spec had = laid_by_person(old shields).size

  // Whatever is added or copied is the person's, and only their own ten can stop it.
  claim if change is :add(_) or (change is :duplicate and old shields.size > 0) {
    laid_by_person(shields).size == if had < most_shields { had + 1 } else { had }
  } else {
    laid_by_person(shields).size <= had
  }

  claim shields.size - laid_by_person(shields).size <= old shields.size - had

  match change {
    :add(_) | :duplicate if laid_by_person(shields).size >= most_shields => return
    :add(shape) => shields.push(Shield(shape, slab_size / 2))
    :duplicate => if shields.last() is some(top) { shields.push(beside(top)) }
    :invert => if edit shields.last() is some(top) { top.is_stencil = not top.is_stencil }
    :remove => _ = shields.pop()
    :remove_all => shields.clear()
  }
}

// Copies step to the right at even spaces, which makes a colonnade.
fn beside(original: Shield) -> Shield {
  center = on_slab(original.center + vec2(original.reach().x * 2 + 10, 0))
  Shield { ..original, center, owner: :person }
}

pub fn on_slab(at: Vec2) -> Vec2 { at.max(Vec2.zero()).min(slab_size) }

// What a hand is doing with the chosen shield. An `offset` keeps it from jumping as it's taken.
pub type Grip = moving(offset: Vec2) | sizing(offset: Vec2) | turning

pub fn sizing_handle(chosen: Shield) -> Vec2 { chosen.from_local(chosen.reach() + 5) }

pub fn turning_handle(chosen: Shield) -> Vec2 { chosen.from_local(vec2(0, -chosen.reach().y - 10)) }

// Takes hold of a handle, or of the topmost shield that's at a place, which comes to the top.
pub fn grab(edit shields: List<Shield>, at: Vec2) -> Grip? {
  claim laid_by_person(shields).size == laid_by_person(old shields).size

  top = try shields.last()
  if (at - sizing_handle(top)).length() < handle_reach {
    return :sizing(top.half - top.to_local(at))
  }

  if (at - turning_handle(top)).length() < handle_reach { return :turning }

  // Rubber comes first, so that a shield can be reached through another's hole.
  index = shields.find_last_where(other => other.distance_to(at) < 2)
    else try shields.find_last_where(other => shapes.box(other.to_local(at), other.reach()) < 0)
  taken = shields.remove(index)
  shields.push(taken)
  :moving(taken.center - at)
}

pub fn drag(edit shields: List<Shield>, grip: Grip, to: Vec2) {
  claim laid_by_person(shields).size == laid_by_person(old shields).size

  var held = shields.pop() else return
  match grip {
    :moving(offset) => held.center = lined_up(on_slab(to + offset), shields)
    :sizing(offset) =>
      held.half = (held.to_local(to) + offset).map(round).max(vec2(2, 2)).min(slab_size * 0.4)
    :turning => {
      arm = to - held.center
      held.turn = round(arm.x.atan2(-arm.y) / turn_notch) * turn_notch
    }
  }

  shields.push(held)
}

// A shield that's nearly in line with another, or with the middle of the slab, falls into line.
fn lined_up(center: Vec2, others: [Shield]) -> Vec2 {
  var snapped = center.map(round)
  for guide in [slab_size / 2] + others.map(other => other.center) {
    if abs(guide.x - center.x) < snap_distance { snapped.x = guide.x }
    if abs(guide.y - center.y) < snap_distance { snapped.y = guide.y }
  }

  snapped
}
