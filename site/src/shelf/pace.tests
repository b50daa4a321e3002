// The tenths of a second at which a save falls due, if there's a touch in each of the first few.
fn saves(busy_tenths: Int) -> List<Int> {
  var pace = Pace(), touches = 0, due = List<Int>()
  for tenth in 0..600 {
    if tenth < busy_tenths { touches += 1 }
    if pace.is_due(touches, F64(tenth) * 100.0) {
      due.push(tenth)
      touches = 0
    }
  }

  due
}

expect saves(0) == [] and saves(1) == [5] and saves(30) == [34]
expect saves(300) == [90, 181, 272, 304]
