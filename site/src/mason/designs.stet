// The facades that the mason knows. Each is a few cuts through a few shields.
import shading { vec2 }
import ../rules/nozzle { Jet }
import ../rules/shapes { Shape }
import ../rules/shield { Shield }
import ../rules/slab { Layer }

pub table Design | title: Str {
  treasury       | "The Treasury"
  arcade         | "The Arcade"
  rose_gate      | "The Rose Gate"
}

pub fn Design.next(self) -> Design { Design.all[(Int(self) + 1) % Design.all.size] }

const even_jet = Jet { pressure: 92, tilt: 64, spread: 9 }
const fine_jet = Jet { pressure: 85, tilt: 72, spread: 6 }
const boring_jet = Jet { pressure: 100, tilt: 80, spread: 8 }
const glancing_jet = Jet { pressure: 100, tilt: 36, spread: 9 }

// The mason lays `shields`, and sinks whatever shows through their stencils to `depth`.
pub data Cut { doing: Text, depth: Layer, jet: Jet = even_jet, shields: List<Shield> }

pub fn Design.cuts(self) -> List<Cut> {
  match self {
    :treasury => treasury()
    :arcade => arcade()
    :rose_gate => rose_gate()
  }
}

// A row of shields that reach from `top` to `bottom`. Each offset is from the middle of the slab,
// and is used on both sides of it.
fn row(shape: Shape, offsets: [F32], width: F32, top: F32, bottom: F32) -> List<Shield> {
  both_sides = offsets.filter(offset => offset > 0).reversed().map(offset => -offset) + offsets
  both_sides.map(offset => Shield {
    shape,
    center: vec2(slab.width / 2 + offset, (top + bottom) / 2),
    half: vec2(width, bottom - top) / 2,
  })
}

// The same, as stencils.
fn holes(shape: Shape, offsets: [F32], width: F32, top: F32, bottom: F32) -> List<Shield> {
  row(shape, offsets, width, top, bottom).map(solid => Shield { ..solid, is_stencil: true })
}

fn treasury() -> List<Cut> {
  portico = holes(:beam, [0], 200, 146, 232) + row(:column, [24, 54, 84], 20, 145, 233)
  doors = holes(:arch, [0], 24, 168, 232) + holes(:arch, [69], 12, 194, 232)
  pediment = holes(:beam, [0], 200, 108, 134) + row(:gable, [0], 150, 107, 135)
  gallery = holes(:beam, [0], 200, 63, 102) + row(:column, [19, 56, 86], 14, 62, 103)
  skyline = row(:gable, [0, 71], 54, 42, 57) + row(:urn, [0], 15, 27, 46)
  roofs = holes(:beam, [0], 200, 22, 56) + skyline
  alleys = holes(:beam, [37], 20, 50, 102)
  niches = holes(:arch, [0, 71], 12, 72, 100)
  panel = holes(:gable, [0], 98, 113, 131) + row(:disc, [0], 9, 119, 128)
  frieze = holes(:comb, [0], 192, 137, 143)
  [
    Cut { doing: "freeing six columns", depth: 10, shields: portico },
    Cut { doing: "boring the doorways", depth: 31, jet: boring_jet, shields: doors },
    Cut { doing: "raising the pediment", depth: 8, shields: pediment },
    Cut { doing: "opening the gallery", depth: 9, shields: gallery },
    Cut { doing: "shaping the roofs and the urn", depth: 11, shields: roofs },
    Cut { doing: "parting the pavilions", depth: 14, shields: alleys },
    Cut { doing: "hollowing the niches", depth: 30, jet: boring_jet, shields: niches },
    Cut { doing: "sinking the gable", depth: 3, jet: fine_jet, shields: panel },
    Cut { doing: "notching the frieze", depth: 4, jet: fine_jet, shields: frieze },
  ]
}

fn arcade() -> List<Cut> {
  piers = row(:column, [0, 56, 112], 16, 139, 233)
  bays = holes(:beam, [0], 250, 140, 232) + piers + row(:rosette, [28, 84], 18, 145, 163)
  doors = holes(:arch, [28, 84], 30, 170, 232)
  arches = holes(:arch, [0, 46, 92], 32, 80, 126)
  urns = holes(:arch, [0, 46, 92], 24, 85, 124) + row(:urn, [0, 46, 92], 13, 103, 125)
  battlements = holes(:beam, [0], 230, 32, 62) + row(:steps, [0, 46, 92], 40, 39, 63)
  friezes = holes(:comb, [0], 224, 67, 74) + holes(:comb, [0], 240, 130, 136)
  [
    Cut { doing: "freeing the piers", depth: 7, shields: bays },
    Cut { doing: "boring the great arches", depth: 30, jet: boring_jet, shields: doors },
    Cut { doing: "opening the upper arches", depth: 6, shields: arches },
    Cut { doing: "leaving an urn in each", depth: 27, jet: boring_jet, shields: urns },
    Cut { doing: "stepping the battlements", depth: 10, shields: battlements },
    Cut { doing: "notching the friezes", depth: 4, jet: fine_jet, shields: friezes },
  ]
}

fn rose_gate() -> List<Cut> {
  porch = row(:gable, [0], 100, 130, 154) + row(:column, [36], 18, 153, 233)
  gate = holes(:arch, [0], 124, 36, 232) + row(:disc, [0], 72, 54, 126) + porch
  window = holes(:rosette, [0], 60, 60, 120) + row(:disc, [0], 16, 82, 98) + spokes()
  door = holes(:arch, [0], 36, 166, 232)
  urns = row(:urn, [100], 28, 166, 213) + row(:steps, [100], 46, 212, 233)
  shrines = holes(:arch, [100], 46, 132, 232) + urns
  medallions = holes(:disc, [100], 42, 74, 116) + row(:rosette, [100], 28, 81, 109)
  [
    Cut { doing: "gouging out the soft bands", depth: 6, jet: glancing_jet, shields: gate },
    Cut { doing: "leveling the great arch", depth: 12, shields: gate },
    Cut { doing: "piercing the rose window", depth: 29, jet: boring_jet, shields: window },
    Cut { doing: "boring the doorway", depth: 31, jet: boring_jet, shields: door },
    Cut { doing: "freeing two urns", depth: 13, shields: shrines },
    Cut { doing: "raising the medallions", depth: 7, jet: fine_jet, shields: medallions },
  ]
}

// Bars across the rose window, which run between its petals.
fn spokes() -> List<Shield> {
  bar = row(:beam, [0], 62, 88.5, 91.5)[0]
  List.filled_by(4, k => Shield { ..bar, turn: (F32(k) * 45 + 22.5).to_radians() })
}
