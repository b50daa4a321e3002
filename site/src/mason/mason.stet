// A mason who carves a design while you watch. It has only the shields and the nozzle, so it's held
// to the same rules as anyone else.
import math { tau }
import shading { Vec2, Vec3, clamp, direction, vec2 }
import ../rules/cliff { Cliff }
import ../rules/contact
import ../rules/nozzle { Nozzle }
import ../rules/quarry { Quarry }
import ../rules/shapes
import ../rules/shield { Shield, laid_by_person }
import ../rules/slab
import ./designs { Cut, Design }

const steps_per_shield = 7
const resting_steps = 50

// A place that the mason keeps an eye on. `effort` grows while it's aimed at, and counts as depth,
// so that the mason gives up in the end on one that the jet can't reach.
data Mark { at: Vec2, effort: F32 = 0 }

// The mason rests after each cut, so that the last grains are spent before the rubber comes off.
type Phase = laying | blowing | resting

pub type Mason {
  pub readonly design: Design,
  pub readonly nozzle: Nozzle = Nozzle { aim: vec2(192, 190) },
  cuts: List<Cut>,
  phase: Phase = :laying,
  steps_in_phase: Size = 0,
  marks: List<Mark> = [],
  sway: F32 = 0,
}

pub fn Mason.new(design: Design) -> Mason { Mason { design, cuts: design.cuts() } }

// A design that's unfinished, and how many of its cuts are still to make.
pub data Plan { design: Design, cuts_left: Int }

pub fn Mason.plan(self) -> Plan { Plan { design: @design, cuts_left: @cuts.size } }

pub fn Mason.resume(plan: Plan) -> Mason? {
  claim if result is some(mason) { mason.plan() == plan }

  cuts = plan.design.cuts()
  if not (1 <= plan.cuts_left <= cuts.size) { return none }
  Mason { design: plan.design, cuts: cuts[cuts.size - plan.cuts_left..] }
}

// It has only one cut's shields on the cliff at a time.
pub fn Mason.most_shields(self) -> Int { @cuts.first()?.shields.size else 0 }

// What the mason is doing, or none once the design is finished.
pub fn Mason.doing(self) -> Text? { @cuts.first()?.doing }

pub fn Mason.is_blowing(self) -> Bool { @phase == :blowing }

// Someone may have moved its shields during a break, so the mason lays them again.
pub fn Mason.return_to_work(edit self) { @begin(:laying) }

fn Mason.begin(edit self, phase: Phase) { (@phase, @steps_in_phase) = (phase, 0) }

pub fn Mason.step(edit self, edit quarry: Quarry) {
  claim identical(quarry.cliff, old quarry.cliff)
  claim identical(laid_by_person(quarry.shields), laid_by_person(old quarry.shields))

  cut = copy @cuts.first() else return
  @steps_in_phase += 1
  match @phase {
    :laying => @lay(cut, edit quarry)
    :blowing => @blow(cut, edit quarry)
    :resting => if @steps_in_phase >= resting_steps {
      replace_its_shields(edit quarry, [])
      _ = @cuts.remove(0)
      @begin(:laying)
    }
  }
}

fn Mason.lay(edit self, cut: Cut, edit quarry: Quarry) {
  laid = @steps_in_phase / steps_per_shield + 1
  if laid <= cut.shields.size {
    replace_its_shields(edit quarry, cut.shields[..laid])
    return
  }

  (@marks, @nozzle.jet) = (marks_for(cut, quarry.shields), cut.jet)
  @begin(:blowing)
}

// The mason's shields go beneath the person's, so one that they've chosen stays on top.
fn replace_its_shields(edit quarry: Quarry, pieces: [Shield]) {
  its_own = pieces.map(piece => Shield { ..piece, owner: :mason })
  quarry.shields = its_own + laid_by_person(quarry.shields)
}

// Every third cell of every third row, wherever it shows through one of the cut's own stencils and
// is clear of all the shields on the cliff.
fn marks_for(cut: Cut, shields: [Shield]) -> List<Mark> {
  var marks = List<Mark>()
  for y in 0..slab.height by 3 {
    for x in 0..slab.width by 3 {
      at = slab.center_of(y * slab.width + x)
      if is_framed(at, cut.shields) and shields.all(piece => piece.distance_to(at) > 1.2) {
        marks.push(Mark { at })
      }
    }
  }

  marks
}

// Whether a place is far enough inside a stencil's sheet that a jet there won't spill over its
// edge.
fn is_framed(at: Vec2, shields: [Shield]) -> Bool {
  shields.any(piece => piece.is_stencil and shapes.box(piece.to_local(at), piece.half) < 2)
}

// The jet drifts toward the nearest high ground, so the floor sinks evenly.
fn Mason.blow(edit self, cut: Cut, edit quarry: Quarry) {
  @marks.retain(mark => mark.progress(quarry.cliff) < F32(cut.depth))
  index = most_pressing(@marks, quarry.cliff, @nozzle.aim) else return @begin(:resting)
  goal = @aim_for(@marks[index].at, quarry.cliff, cut.shields)
  @move_toward(goal)
  if (goal - @nozzle.aim).length() < 8 { @marks[index].effort += 0.5 }
  if is_framed(@nozzle.aim, cut.shields) { quarry.blow(@nozzle) }
}

fn depth_at(rock: Cliff, at: Vec2) -> F32 {
  cell = contact.cell_under(Vec3.of(at, 0)) else return 0
  F32(rock.cores[cell].trailing_zeros())
}

// The deepest place nearby counts too, or a stubborn corner would get a pit dug beside it.
fn Mark.progress(self, rock: Cliff) -> F32 {
  across = max(depth_at(rock, @at - vec2(4, 0)), depth_at(rock, @at + vec2(4, 0)))
  along = max(depth_at(rock, @at - vec2(0, 4)), depth_at(rock, @at + vec2(0, 4)))
  own = depth_at(rock, @at)
  own + clamp(max(across, along) - own, 0, 9) * 0.6 + @effort
}

// A slanting jet lands beyond where it crosses the face, so the mason aims short of a deep mark.
fn Mason.aim_for(self, mark: Vec2, rock: Cliff, shields: [Shield]) -> Vec2 {
  overshoot = depth_at(rock, mark) / F32(@nozzle.jet.tilt).to_radians().tan()
  short = mark - @nozzle.heading * overshoot
  if is_framed(short, shields) { short } else { mark }
}

fn most_pressing(marks: [Mark], rock: Cliff, aim: Vec2) -> Size? {
  costs = marks.map(mark => mark.progress(rock) * 5 + (mark.at - aim).length())
  costs.find(try costs.min())
}

// The nozzle swings from side to side, so that neither wall of a cut is left in the jet's shadow.
fn Mason.move_toward(edit self, goal: Vec2) {
  way = goal - @nozzle.aim
  @nozzle.aim += way.normalize_or_zero() * min(way.length() * 0.14, 2)
  @sway += 0.012
  @nozzle.heading = direction(@sway.sin() * 2.5 - tau / 4)
}
