import ../picture/thumbnail { Thumbnail }

fn work_with(body: u8) -> Work {
  blank: Thumbnail = List.filled(128 * 80 * 3, u8(0))
  label = Label {
    name: "Cliff 1",
    changed: Moment.from_ms(0),
    carved: 0,
    picture: Frozen.of(blank),
  }

  Work { label, body: Frozen.of(List.filled(1, body)) }
}

test "a work that changes while it's being written is still unsaved, and has that write as its base" {
  var tie = Tie.to_stored("a", work_with(1))
  tie.note_failure()
  expect tie.is_saved() and not tie.has_failed()

  tie.change_to(work_with(2))
  tie.note_failure()
  tie.change_to(work_with(3))
  expect tie.has_failed() and tie.base() == work_with(1).body
  tie.note_saved(work_with(2).body)
  expect not tie.is_saved() and not tie.has_failed() and tie.base() == work_with(2).body
  tie.note_saved(work_with(3).body)
  expect tie.is_saved()
}

test "the page may rename a work only until it's saved or a person names it, and again if it splits" {
  var tie = Tie.to_new("a", work_with(1))
  tie.set_name("Cliff 2")
  expect tie.was_never_saved() and tie.needs_a_free_name() and not tie.has_split()
  if each(true, false) { tie.set_persons_name("Cliff 2") } else { tie.note_saved(tie.work.body) }
  tie.change_to(work_with(2))
  expect not tie.needs_a_free_name() and tie.name() == "Cliff 2"

  tie.note_failure()
  tie.split_off("b")
  expect tie.id == "b" and tie.needs_a_free_name() and tie.has_failed()
  tie.set_persons_name("Petra")
  expect tie.has_split() and tie.has_failed() and not tie.needs_a_free_name()
}
