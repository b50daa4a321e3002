test "sand poured on one spot makes a cone that's never too steep" {
  var drift = Drift()
  for _ in 0..20_000 { drift.add(100, 0.3) }
  expect drift.piles.sum() == 20_000
  expect 11 < ground - drift.surface_at(100) < 16
  expect drift.surface_at(80).is_near(drift.surface_at(120), 1)
  expect drift.surface_at(150) == ground
  for x in 0..200 {
    expect drift.surface_at(F32(x)).is_near(drift.surface_at(F32(x + 1)), 0.6)
  }
}

test "later sand lies on top of earlier sand" {
  var drift = Drift()
  for _ in 0..5000 { drift.add(100, 0.2) }
  for _ in 0..15_000 { drift.add(100, 0.9) }
  expect drift.tones[10 * pile_count + pile_at(100)].is_near(0.2, 0.05)
  expect drift.tones[24 * pile_count + pile_at(100)].is_near(0.9, 0.05)
}

test "a grain that lands far away is still kept" {
  var drift = Drift()
  drift.add(each(F32(-1e9), F32(1e9), F32.nan()), 0.5)
  expect drift.piles.sum() == 1
}

fn pour(edit drift: Drift, x: F32, grains: Int, tone: F32 = 0.3) {
  for _ in 0..grains { drift.add(x, tone) }
}

// How many grains lie to the left of the cliff, in front of it and to its right.
pub fn spread(sand: Drift) -> (Int, Int, Int) {
  (left, right) = (pile_at(0), pile_at(384))
  (sand.piles[..left].sum(), sand.piles[left..right].sum(), sand.piles[right..].sum())
}

test "a sweep takes each grain to the nearer end of the cliff" {
  var drift = Drift()
  for x in [F32(0), 100, 191.9] { drift.add(x, 0.3) }
  for x in [F32(192), 383.9] { drift.add(x, 0.3) }
  drift.sweep()
  expect spread(drift) == (3, 0, 2) and drift.swept_away == 0
}

test "there's something to sweep just when sand lies between the cliff's ends" {
  (x, is_in_front) = each((F32(-0.1), false), (F32(0), true), (F32(383.9), true), (F32(384), false))
  var drift = Drift()
  drift.add(x, 0.3)
  expect drift.can_be_swept() == is_in_front and not Drift().can_be_swept()
}

test "sand that's too high at the cliff's end is cut down, and what has no room leaves the picture" {
  var drift = Drift()
  pour(edit drift, 0, 100_000)
  expect drift.surface_at(-10) < 236
  drift.sweep()
  expect drift.surface_at(-48) == 241 and drift.surface_at(-1) == ground
  expect spread(drift) is (banked, 0, 0)
    and banked + drift.swept_away == 100_000
    and banked > 35_000
}

// The tones of the rows that are full, leaving out the lowest, whose few grains hardly tint them.
fn tones_of(sand: Drift, from: F32, to: F32) -> List<F32> {
  var tones = List<F32>()
  for pile in pile_at(from)..pile_at(to) {
    for row in 8..sand.piles[pile].isqrt() { tones.push(sand.tones[row * pile_count + pile]) }
  }

  tones
}

test "each bank has the colors of its own sand, even if most of that is swept away" {
  grains = each(10_000, 100_000)
  var drift = Drift()
  pour(edit drift, 90, grains, tone: 0.2)
  pour(edit drift, 90, grains, tone: 0.9)
  pour(edit drift, 320, 9000, tone: 0.35)
  drift.sweep()
  (left, right) = (tones_of(drift, -96, 0), tones_of(drift, 384, 479))
  for poured in [F32(0.2), 0.9] {
    expect left.count(tone => tone.is_near(poured, 0.08)) > left.size / 4
  }

  expect right.size > 100 and right.all(tone => tone.is_near(0.35, 0.08))
}

test "later sand lies on swept ground as it would on new, and the other bank stays as it was" {
  var drift = Drift(), fresh = Drift()
  pour(edit drift, 192, 9000, tone: 0.9)
  drift.sweep()
  banked = drift
  pour(edit drift, 230, 4000)
  pour(edit fresh, 230, 4000)
  expect same_between(drift, fresh, 0, 384)

  drift.sweep()
  expect same_between(drift, banked, -96, 384)
  expect spread(drift).2 == spread(banked).2 + 4000
}

pub fn same_between(a: Drift, b: Drift, from: F32, to: F32) -> Bool {
  for pile in pile_at(from)..pile_at(to) {
    if a.piles[pile] != b.piles[pile] { return false }
    for at in pile..row_count * pile_count by pile_count {
      if a.tones[at] != b.tones[at] { return false }
    }
  }

  true
}

// The ground in front is bare, and the banks are low, with no sheer edge even at the last piles.
pub fn expect_tidy(sand: Drift) {
  expect spread(sand).1 == 0 and not sand.can_be_swept()
  expect sand.piles.first() == 0 and sand.piles.last() == 0
  for x in -96..480 {
    expect sand.surface_at(F32(x)) >= 241
    expect sand.surface_at(F32(x)).is_near(sand.surface_at(F32(x + 1)), 0.9)
  }
}

fn restored(sand: Drift) -> Drift? { Drift.restore(sand.piles, sand.tones, sand.swept_away) }

test "however sand is poured and swept, it's all kept, and the banks are low and slope" (
  pours: [(u8, u16, Bool); 5],
) {
  set_time_limit(3m)
  var drift = Drift(), poured = 0
  for (place, grains, is_swept) in pours {
    pour(edit drift, F32(place) * 2.4 - 110, grains)
    poured += grains
    if not is_swept { continue }

    drift.sweep()
    expect_tidy(drift)
    expect drift.piles.sum() + drift.swept_away == poured
    expect restored(drift) == drift

    swept = drift
    drift.sweep()
    expect drift == swept
  }
}

test "sand is only restored as swept away if a cliff could hold it, and a bank is full" {
  var drift = Drift()
  pour(edit drift, each(F32(10), F32(374)), 50_000)
  drift.sweep()
  expect drift.swept_away > 0 and restored(drift) == drift

  var dented = copy drift.piles
  dented[dented.find(676) else panic("the bank isn't full")] -= 1
  expect Drift.restore(dented, drift.tones, drift.swept_away) is none
  expect Drift.restore(drift.piles, drift.tones, 1 << 56) is none

  // Sand that falls on a full bank leaves it full.
  for x in [F32(-90), -3, 387, 470] { pour(edit drift, x, 3000) }
  expect restored(drift) == drift
}

test "a whole cliff's sand can be swept, even where it's heaped above the last row of tones" {
  heap = List.filled_by(pile_count, pile => Size(max(170 - (pile - 250).abs(), 0).pow(2)))
  var drift = Drift.restore(heap, Drift().tones, 0) else panic("sand could lie so")
  expect heap.sum() > slab.cell_count * slab.depth
  drift.sweep()
  expect_tidy(drift)
  expect drift.piles.sum() + drift.swept_away == heap.sum()
}
