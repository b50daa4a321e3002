// When the work in hand is due to be saved. Times are in milliseconds.

// These leave a second or so for the saving itself, out of the two and the ten that are promised.
const rest = 500.0
const longest_wait = 9000.0

pub type Pace { changes: Size = 0, first_change: F64 = 0.0, last_change: F64 = 0.0 }

pub fn Pace.new() -> Pace { Pace {} }

// This is called on every frame, with how many changes haven't been saved.
pub fn Pace.is_due(edit self, changes: Size, now: F64) -> Bool {
  if @changes == 0 or changes < @changes { @first_change = now }
  if changes != @changes { (@changes, @last_change) = (changes, now) }
  changes > 0 and (now - @last_change >= rest or now - @first_change >= longest_wait)
}
