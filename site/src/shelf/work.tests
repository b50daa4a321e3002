import ./carving { busy_site }

const moment = Moment.from_ms(1_800_000_000_123)

fn site_in(file: [u8]) -> Site? { Work.read(file)?.site() }

test "a work comes back from its file, and its label from the start of that" {
  site = busy_site()
  work = Work.of(Carving.of(site), "🏜".repeat(40), moment)
  expect work.label.carved == site.quarry.carved() > 1000
  expect Work.read(work.file()) == work
  expect Work.read(work.file()[..label_reach])?.label == work.label
  expect work.site().map(back => Carving.of(back)) == Carving.of(site)
  expect work.site().map(back => Work.of(Carving.of(back), work.label.name, moment)) == work
  expect work.file().size < 400_000
}

// These figures come from the page as it was before it could sweep. If they changed, a jet that
// missed would count as a change to an older work.
test "a work that isn't swept has the very body that it always had" {
  body = body_of(Carving.of(busy_site()))
  expect body.size == 329_617 and body.le32(body.size - 4) == 3_016_983_714
}

test "a file that's cut short, added to or changed anywhere is refused" {
  file = Work.of(Carving.of(busy_site()), "Petra", moment).file()
  expect site_in(file) is not none and site_in(file + [0]) is none
  places = List.filled_by(60, k => k) + List.filled_by(200, k => file.size - 1 - k * k * 7)
  for at in places {
    var changed = copy file
    changed[at] ^= 16
    expect site_in(changed) is none and site_in(file[..at]) is none
  }
}

// A file with true checksums, whatever it holds.
pub fn file_of(carving: Carving) -> List<u8> {
  body = Frozen.of(body_of(carving))
  Work { ..Work.of(Carving.of(busy_site()), "Forged", moment), body }.file()
}

test "true checksums don't get a forgery through" {
  var carving = Carving.of(busy_site())
  expect site_in(file_of(carving)) is not none
  carving.piles_and_swept[0] += 1
  expect site_in(file_of(carving)) is none

  // This would swell to 128 MB.
  bomb = Frozen.of(sealed(List.filled(1_000_000, u8(255))))
  expect Work { ..Work.of(Carving.of(busy_site()), "Bomb", moment), body: bomb }.site() is none
}

test "the largest carving is within the limits" {
  var carving = Carving.of(busy_site())
  carving.piles_and_swept.fill(3_000_000)
  carving.shields = List.filled(20, carving.shields[0])
  expect bytes.encode(carving).size < 3_600_000
}
