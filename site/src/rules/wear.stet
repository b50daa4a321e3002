// How much one grain harms the rock. It depends on the grain's speed, its angle and the band that
// it hits, and on nothing else.

pub type Band = brittle | soft

// A speed is in cells a second.
pub const top_speed = 400
pub type Speed = Int where 0 <= it <= top_speed

// An angle is in degrees from the rock's surface, so 0 skims it and 90 is head on.
pub type Angle = Int where 0 <= it <= 90

// A bit of rock comes free once it has taken this much damage.
pub const toughness = 160

// A grain that's only falling never goes faster than this, so spilled sand doesn't mar a carving.
pub const harmless_speed = 90

pub fn damage(speed: Speed, angle: Angle, band: Band) -> Size {
  claim if speed <= harmless_speed { result == 0 }
  claim if speed >= 150 and angle >= 10 { result > 0 }

  spare_energy = max(speed * speed - harmless_speed * harmless_speed, 0)
  spare_energy * weakness(angle, band) / 60_000
}

// The percentage of a blow that a band feels. Brittle rock cracks under a square hit. Soft rock
// cushions that, but is gouged by a grain that plows along it.
fn weakness(angle: Angle, band: Band) -> Size {
  match band {
    :brittle => 10 + angle
    :soft if angle <= 25 => 50 + 2 * angle
    :soft => 125 - angle
  }
}

pub proof fn faster_is_never_gentler(slow: Speed, fast: Speed, angle: Angle, band: Band) {
  claim if slow <= fast { damage(slow, angle, band) <= damage(fast, angle, band) }
}

pub proof fn brittle_suffers_most_head_on(speed: Speed, shallow: Angle, steep: Angle) {
  claim if shallow <= steep {
    damage(speed, shallow, :brittle) <= damage(speed, steep, :brittle)
  }
}

pub proof fn soft_suffers_most_at_a_glance(speed: Speed, angle: Angle) {
  claim damage(speed, 90, :soft) <= damage(speed, angle, :soft) <= damage(speed, 25, :soft)
}

// This is what lets a carver pick out one band by tilting the nozzle.
pub proof fn the_angle_chooses_the_band(speed: Speed, angle: Angle) {
  claim if speed >= 150 and angle >= 70 {
    damage(speed, angle, :brittle) > damage(speed, angle, :soft)
  }

  claim if speed >= 150 and angle <= 45 {
    damage(speed, angle, :soft) > damage(speed, angle, :brittle)
  }
}
