// What the shelf says and does while the browser's storage fails.
import random
import test_tabs { BrowserTab, becomes_true, css, wait }
import ../helpers/looking { ledger, says_not_saved }
import ../helpers/opening { open_on_a_new_cliff, open_without_gpu, reload }
import ../helpers/shelving {
  holes_on_shelf, in_hand, keep_a_new_cliff, listed, names_on_shelf, open_a_file, open_shelf,
  rename, work_in,
}
import ../helpers/working { carve, click, click_and_settle }
import ./disk { Disk, FakeDisk, Trouble, name_in }

with test_tabs, Disk = FakeDisk {}

test "a work that's kept while the browser refuses everything is saved once that's over" {
  set_time_limit(5m)
  tab = open_without_gpu()
  Disk.trouble = :refusing
  keep_a_new_cliff(tab)
  expect says_not_saved(tab) and Disk.files.is_empty()
  Disk.trouble = :over
  wait(4s)
  expect not says_not_saved(tab) and Disk.files.values().map(file => name_in(file)) == ["Cliff 1"]
}

fn carve_two_works() -> BrowserTab {
  tab = open_on_a_new_cliff()
  carve(tab, 100, 150)
  click(tab, "New cliff")
  carve(tab, 280, 150)
  tab
}

fn id_of(name: Str) -> Text {
  Disk.files.keys().first_where(id => name_in(Disk.files[id]) == name) else panic("it isn't stored")
}

fn cut_in_half(name: Str) {
  id = id_of(name)
  file = copy Disk.files[id]
  Disk.files[id] = file[..file.size / 2]
}

fn called_damaged(tab: BrowserTab) -> List<Text> {
  tab.texts(css(".shelf li", showing: "Can't be read")).map(row => row.cut_text(" Can't").0)
}

fn says_it_couldnt_look(tab: BrowserTab) -> Bool { tab.has_text(css(".shelf"), "couldn't look") }

fn says_its_empty(tab: BrowserTab) -> Bool { tab.has_text(css(".shelf"), "Nothing is here yet") }

// Dismisses the page's messages, and gives what they said.
fn messages(tab: BrowserTab) -> List<Text> {
  said = tab.texts(css(".toast")).map(toast => toast.replace(" ×", ""))
  for _ in said { click_and_settle(tab, "Dismiss") }
  said
}

test "works that the browser won't hand over keep their pictures and buttons, and open later" {
  set_time_limit(10m)
  tab = carve_two_works()
  second = ledger(tab)
  expect names_on_shelf(tab) == ["Cliff 2", "Cliff 1"]
  Disk.trouble = :refusing
  open_shelf(tab)
  expect says_it_couldnt_look(tab)
  expect listed(tab) == ["Cliff 2", "Cliff 1"] and called_damaged(tab).is_empty()
  expect tab.count(css(".shelf canvas")) == 2 and tab.count(css(".shelf li button")) == 10
  click_and_settle(tab, "Open Cliff 1")
  expect messages(tab) is [said] and said.starts_with("“Cliff 1” couldn't be opened.")
  expect in_hand(tab) == ["Cliff 2"]

  Disk.trouble = :over
  expect becomes_true(10s, () => not says_it_couldnt_look(tab))
  click_and_settle(tab, "Open Cliff 1")
  expect ledger(tab)[0] == work_in(Disk.files[id_of("Cliff 1")]).label.carved
    and ledger(tab) != second
  expect holes_on_shelf(tab) == [(false, true), (true, false)]
}

test "a shelf that couldn't look says so, is never called empty, and lists its works unaided" {
  set_time_limit(10m)
  tab = carve_two_works()
  reload(tab)
  Disk.trouble = :refusing
  always(
    () => not tab.has_text(css("main"), "Nothing is here yet"),
    () => {
      open_shelf(tab)
      expect says_it_couldnt_look(tab)
      Disk.trouble = :over
      expect becomes_true(10s, () => not says_it_couldnt_look(tab))
      expect listed(tab) == ["Cliff 2", "Cliff 1"]
    },
  )
}

test "a work that has never been handed over is listed as unread, until it is" {
  set_time_limit(5m)
  tab = open_without_gpu()
  keep_a_new_cliff(tab)
  reload(tab)
  Disk.trouble = :withholding
  open_shelf(tab)
  expect says_it_couldnt_look(tab) and listed(tab) == ["An unread work"]
  expect tab.texts(css(".shelf .about :is(p, .badge)"))
    == ["The browser hasn't handed it over yet.", "In hand"]
  expect tab.count(css(".shelf li button")) == 5 and tab.count(css(".shelf canvas")) == 0

  Disk.trouble = :over
  expect becomes_true(10s, () => not says_it_couldnt_look(tab))
  expect listed(tab) == ["Cliff 1"] and tab.count(css(".shelf canvas")) == 1
}

test "a work that's found damaged as the page opens is listed once a look has seen it, as damaged" {
  set_time_limit(5m)
  tab = open_without_gpu()
  keep_a_new_cliff(tab)
  cut_in_half("Cliff 1")
  reload(tab)
  Disk.trouble = :refusing
  expect names_on_shelf(tab).is_empty()
  for (trouble, name) in [(Trouble.withholding, "A damaged work"), (Trouble.over, "Cliff 1")] {
    Disk.trouble = trouble
    open_shelf(tab)
    expect listed(tab) == [name] == called_damaged(tab)
    click_and_settle(tab, "Close")
  }
}

test "a duplicate or a name that there's no room for is refused, and isn't saved later" {
  set_time_limit(5m)
  tab = open_without_gpu()
  keep_a_new_cliff(tab)
  open_shelf(tab)
  Disk.trouble = :full
  click_and_settle(tab, "Duplicate Cliff 1")
  expect messages(tab) == ["The duplicate couldn't be saved."]
  rename(tab, "Cliff 1", "Petra")
  expect messages(tab) == ["The new name couldn't be saved."] and not says_not_saved(tab)

  Disk.trouble = :over
  wait(10s)
  expect listed(tab) == ["Cliff 1"] and lists_all_that_is_stored(tab)
}

test "a look that takes over three seconds is said to have failed, and still ends in the list" {
  set_time_limit(5m)
  tab = open_without_gpu()
  keep_a_new_cliff(tab)
  Disk.is_stuck = true
  open_shelf(tab)
  wait(2s)
  expect tab.is_visible("Looking…") and not says_it_couldnt_look(tab)
  wait(1s)
  expect says_it_couldnt_look(tab) and listed(tab) == ["Cliff 1"]
  Disk.is_stuck = false
  wait(1s)
  expect not says_it_couldnt_look(tab) and listed(tab) == ["Cliff 1"]

  // A look that has ended, or whose shelf has closed, is no longer timed.
  Disk.is_stuck = true
  for target in ["Close", "Shelf", "Close"] { click_and_settle(tab, target) }
  Disk.is_stuck = false
  wait(5s)
  always(
    () => not tab.has_text(css("main"), "couldn't look"),
    () => {
      open_shelf(tab)
      wait(4s)
    },
  )
}

test "a shelf that has looked and found nothing says so" {
  tab = open_without_gpu()
  open_shelf(tab)
  expect says_its_empty(tab) and not says_it_couldnt_look(tab)
}

test "a work that's cut short is called damaged and can be deleted, and the other still opens" {
  set_time_limit(10m)
  tab = carve_two_works()
  carved = ledger(tab)
  click(tab, "New cliff")
  cut_in_half("Cliff 1")
  open_shelf(tab)
  expect listed(tab) == ["Cliff 2", "Cliff 1"] and called_damaged(tab) == ["Cliff 1"]
  expect not says_it_couldnt_look(tab)
  for target in ["Delete Cliff 1", "Delete"] { click_and_settle(tab, target) }
  expect listed(tab) == ["Cliff 2"] and Disk.files.size == 1
  click_and_settle(tab, "Open Cliff 2")
  expect ledger(tab) == carved
}

type Move =
  | meet(Trouble)
  | press(verb: Text)
  | lay_a_shield
  | delete_elsewhere
  | look_again
  | reload

fn drawn_move(edit dice: random.Rng) -> Move {
  verbs = ["Open", "Rename", "Duplicate", "Download", "Delete"]
  match dice.below(16) {
    0..=3 => :meet(Trouble.all[dice.below(Trouble.all.size)])
    4..=9 => :press(verbs[dice.below(verbs.size)])
    10..=11 => :lay_a_shield
    12 => :delete_elsewhere
    13..=14 => :look_again
    else => :reload
  }
}

table is_hindered(verb: Str, trouble: Trouble) -> Bool {
  _                       | :over        => false
  _                       | :refusing    => true
  "Delete"                | _            => false
  _                       | :withholding => true
  "Rename" or "Duplicate" | :full        => true
  _                       | :full        => false
}

fn press_in_row(tab: BrowserTab, row: Int, verb: Str) {
  click_and_settle(tab, css(".shelf li:nth-child({row + 1}) button", text: verb))
  if verb == "Rename" { tab.type("Name", "Petra") }
  for question in ["Rename", "Delete", "Open anyway"] {
    button = css("dialog:not(.shelf) button", text: question)
    if tab.count(button) == 1 { click_and_settle(tab, button) }
  }

  if tab.count(css(".shelf")) == 0 { open_shelf(tab) }
}

fn lists_all_that_is_stored(tab: BrowserTab) -> Bool {
  listed(tab).sorted() == Disk.files.values().map(file => name_in(file)).sorted()
    and not says_it_couldnt_look(tab)
}

// The shelf is open before and after. A button that's hindered has to say so, and change nothing.
fn make(tab: BrowserTab, move: Move, edit dice: random.Rng) {
  rows = tab.texts(css(".shelf li"))
  match move {
    :meet(trouble) => {
      Disk.trouble = trouble
      if trouble == :over {
        expect becomes_true(10s, () => lists_all_that_is_stored(tab))
      }
    }
    :press(verb) => {
      row = dice.below(max(rows.size, 1))
      if rows.get(row)?.contains(verb) != true { return }
      before = (Disk.files, listed(tab), in_hand(tab))
      press_in_row(tab, row, verb)
      if is_hindered(verb, Disk.trouble) and not rows[row].contains("Not saved") {
        expect tab.count(css(".toast")) == 1 and (Disk.files, listed(tab), in_hand(tab)) == before
      }
    }
    :lay_a_shield => {
      for target in ["Close", "Shields", "Add a shield", "Disc"] { click_and_settle(tab, target) }
      open_shelf(tab)
    }
    :delete_elsewhere => if Disk.trouble == :over and rows.size > 1 {
      spare = listed(tab).last_where(name => not in_hand(tab).has(name) and name != "Torn")
      id = Disk.files.keys().first_where(key => name_in(Disk.files[key]) == spare) else return
      if name_in(Disk.files[id]) == "Petra" or says_not_saved(tab) { return }
      _ = Disk.files.swap_remove(id)
      click_and_settle(tab, "Download {spare else ""}")
    }
    :look_again => {
      before = listed(tab)
      for target in ["Close", "Shelf"] { click_and_settle(tab, target) }
      if Disk.trouble == :refusing { expect says_it_couldnt_look(tab) and listed(tab) == before }
    }
    :reload => {
      reload(tab)
      open_shelf(tab)
    }
  }
}

test "however storage comes and goes, the shelf tells the truth about it, and no work splits" {
  set_time_limit(20m)
  var dice = random.new(each(1, 2, 3, 4))
  tab = open_without_gpu()
  for _ in 0..4 { keep_a_new_cliff(tab) }
  open_shelf(tab)
  rename(tab, "Cliff 1", "Torn")
  cut_in_half("Torn")
  for target in ["Close", "Shelf"] { click_and_settle(tab, target) }
  expect called_damaged(tab) == ["Torn"]

  for _ in 0..30 {
    make(tab, drawn_move(edit dice), edit dice)
    expect called_damaged(tab).all(name => name == "Torn")
    expect not says_its_empty(tab) or Disk.files.is_empty()
    for said in messages(tab) {
      expect said.contains("Torn")
        or not (said.contains("can't be read") or said.contains("damaged"))
      expect not said.contains("separate work")
    }
  }

  make(tab, :meet(:over), edit dice)
}

test "a stored work that's changed but was never listed isn't taken for deleted when that's refused" {
  set_time_limit(5m)
  tab = open_without_gpu()
  keep_a_new_cliff(tab)
  reload(tab)
  Disk.trouble = :refusing
  for target in ["Shields", "Add a shield", "Disc", "Shelf", "Delete Cliff 1", "Delete"] {
    click_and_settle(tab, target)
  }

  expect messages(tab) == ["The browser wouldn't delete it."] and in_hand(tab) == ["Cliff 1"]
}

test "a work that has never been saved keeps a name that another has" {
  set_time_limit(10m)
  tab = open_on_a_new_cliff()
  carve(tab, 100, 150)
  open_shelf(tab)
  rename(tab, "Cliff 1", "Petra")
  for target in ["Close", "New cliff"] { click_and_settle(tab, target) }
  Disk.trouble = :full
  carve(tab, 280, 150)
  open_shelf(tab)
  expect tab.texts(css(".shelf li:first-child .badge")) == ["In hand", "Not saved"]
  rename(tab, "Cliff 1", "Petra")
  wait(10s)
  expect listed(tab) == ["Petra", "Petra"]

  Disk.trouble = :over
  expect becomes_true(10s, () => not says_not_saved(tab))
  expect listed(tab) == ["Petra", "Petra"]
  reload(tab)
  open_shelf(tab)
  expect listed(tab) == ["Petra", "Petra"]
  for row in [0, 1] {
    press_in_row(tab, row, "Duplicate")
    expect listed(tab) == ["Petra (2)", "Petra", "Petra"]
    press_in_row(tab, 0, "Delete")
  }
}

type Origin = new_cliff | file | split | reloaded

// Puts a work in hand that can't be saved, beside "Cliff 1" and "Petra".
fn strand_a_work(tab: BrowserTab, origin: Origin, trouble: Trouble) {
  if origin is :split | :reloaded { keep_a_new_cliff(tab) }
  if origin is :split { _ = Disk.files.swap_remove(id_of("Cliff 2")) }
  if origin is :reloaded { reload(tab) }
  Disk.trouble = trouble
  if origin is :new_cliff { click_and_settle(tab, "New cliff") }
  if origin is :file {
    open_shelf(tab)
    open_a_file(tab, "Petra.carving", Disk.files[id_of("Petra")])
  } else {
    for target in ["Shields", "Add a shield", "Disc"] { click_and_settle(tab, target) }
  }

  open_shelf(tab)
}

test "wherever an unsaved work came from, the page's name for it is free, and a person's is kept" {
  set_time_limit(20m)
  tab = open_without_gpu()
  for _ in 0..2 { keep_a_new_cliff(tab) }
  open_shelf(tab)
  rename(tab, "Cliff 2", "Petra")
  click_and_settle(tab, "Close")
  origin = Origin.all[each(0..Origin.all.size)]
  strand_a_work(tab, origin, each(Trouble.full, :refusing))
  picked = if origin is :file { "Petra (2)" } else { "Cliff 2" }
  expect in_hand(tab) == [picked] and says_not_saved(tab)

  // A new name is either refused there and then, or is the work's for good.
  rename(tab, picked, "Petra")
  name = if messages(tab) == ["The new name couldn't be saved."] { picked } else { "Petra" }
  expect name == "Petra" or origin is :split | :reloaded
  wait(4s)
  expect in_hand(tab) == [name]
  Disk.trouble = :over
  expect becomes_true(10s, () => not says_not_saved(tab))
  reload(tab)
  expect names_on_shelf(tab) == [name, "Petra", "Cliff 1"]
}

test "an unsaved work is listed by the name that it's been given in another tab" {
  set_time_limit(5m)
  tab = open_without_gpu()
  keep_a_new_cliff(tab)
  Disk.trouble = :full
  for target in ["Shields", "Add a shield", "Disc"] { click_and_settle(tab, target) }
  id = id_of("Cliff 1")
  var renamed = work_in(Disk.files[id])
  renamed.label.name = "Petra"
  Disk.files[id] = renamed.file()
  expect names_on_shelf(tab) == ["Petra"] and says_not_saved(tab)
}
