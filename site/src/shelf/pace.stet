// When the work in hand is due to be saved. Times are in milliseconds.

// These leave a second or so for the saving itself, out of the two and the ten that are promised.
const rest = 500.0
const longest_wait = 9000.0

pub type Pace { touches: Size = 0, first_touch: F64 = 0.0, last_touch: F64 = 0.0 }

pub fn Pace.new() -> Pace { Pace {} }

// This is called on every frame, with how many touches the workshop has yet to draft.
pub fn Pace.is_due(edit self, touches: Size, now: F64) -> Bool {
  if @touches == 0 or touches < @touches { @first_touch = now }
  if touches != @touches { (@touches, @last_touch) = (touches, now) }
  touches > 0 and (now - @last_touch >= rest or now - @first_touch >= longest_wait)
}
