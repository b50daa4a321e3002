// A tie says which work on the shelf a cliff is, and whether the browser has its latest state.
import ./names { Name }
import ./work { Body, Label, Work }

// What an unsaved work is to be saved over: the body that this tab opened or last saved, or
// nothing. Until a work is first saved the page may pick it another name, unless the person has
// named it.
type Origin = stored(Body) | never_saved(is_named: Bool, has_split: Bool)

type Standing = saved | unsaved(Origin, has_failed: Bool)

// `work` is the latest that this tab has, saved or not, and its label has the name.
pub type Tie { pub readonly id: Text, pub readonly work: Work, standing: Standing }

pub fn Tie.to_stored(id: Str, take work: Work) -> Tie { Tie { id, work, standing: :saved } }

pub fn Tie.to_new(id: Str, take work: Work) -> Tie {
  Tie { id, work, standing: :unsaved(:never_saved(is_named: false, has_split: false), false) }
}

pub fn Tie.name(self) -> Name { @work.label.name }

pub fn Tie.is_saved(self) -> Bool { @standing is :saved }

pub fn Tie.has_failed(self) -> Bool { @standing is :unsaved(_, true) }

pub fn Tie.was_never_saved(self) -> Bool { @standing is :unsaved(:never_saved(_, _), _) }

pub fn Tie.needs_a_free_name(self) -> Bool { @standing is :unsaved(:never_saved(false, _), _) }

pub fn Tie.has_split(self) -> Bool { @standing is :unsaved(:never_saved(_, true), _) }

// The body that a save expects to find in the browser.
pub fn Tie.base(self) -> Body? {
  match @standing {
    :saved => @work.body
    :unsaved(:stored(body), _) => body
    :unsaved(:never_saved(_, _), _) => none
  }
}

// Takes in a later state of the work. The name stays, since it may have been changed while that was
// being packed.
pub fn Tie.change_to(edit self, take later: Work) {
  claim not @is_saved() and @work.body == later.body
  claim @name() == old @name() and @base() == old @base()

  if @standing is :saved { @standing = :unsaved(:stored(@work.body), false) }
  @work = Work { label: Label { ..later.label, name: @name() }, body: later.body }
}

// The work may have changed again while `body` was being written.
pub fn Tie.note_saved(edit self, body: Body) {
  claim @is_saved() == (@work.body == body) and @base() == body and not @has_failed()
  claim identical(@work, old @work)

  @standing = if @work.body == body { :saved } else { :unsaved(:stored(body), false) }
}

pub fn Tie.note_failure(edit self) {
  if @standing is :unsaved(origin, _) { @standing = :unsaved(origin, true) }
}

// Makes this a work of its own, which is named as a copy is.
pub fn Tie.split_off(edit self, id: Str) {
  claim @base() is none and identical(@work, old @work)

  @id = id
  @standing = :unsaved(:never_saved(is_named: false, has_split: true), @has_failed())
}

pub fn Tie.set_name(edit self, name: Name) { @work.label.name = name }

pub fn Tie.set_persons_name(edit self, name: Name) {
  @set_name(name)
  if @standing is :unsaved(:never_saved(_, has_split), has_failed) {
    @standing = :unsaved(:never_saved(is_named: true, has_split: has_split), has_failed)
  }
}
