test "sand poured on one spot makes a cone that's never too steep" {
  var drift = Drift()
  for _ in 0..20_000 { drift.add(100, 0.3) }
  expect drift.piles.sum() == 20_000
  expect 11 < ground - drift.surface_at(100) < 16
  expect drift.surface_at(80).is_near(drift.surface_at(120), 1)
  expect drift.surface_at(150) == ground
  for x in 0..200 {
    expect drift.surface_at(F32(x)).is_near(drift.surface_at(F32(x + 1)), 0.6)
  }
}

test "later sand lies on top of earlier sand" {
  var drift = Drift()
  for _ in 0..5000 { drift.add(100, 0.2) }
  for _ in 0..15_000 { drift.add(100, 0.9) }
  expect drift.tones[10 * pile_count + pile_at(100)].is_near(0.2, 0.05)
  expect drift.tones[24 * pile_count + pile_at(100)].is_near(0.9, 0.05)
}

test "a grain that lands far away is still kept" {
  var drift = Drift()
  drift.add(each(F32(-1e9), F32(1e9), F32.nan()), 0.5)
  expect drift.piles.sum() == 1
}
