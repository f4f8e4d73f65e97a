test "a row holds ten times the width of the leg at its middle" {
  // With 45 rows, row 0 is centred 10 mm up, row 33 is 670 mm up and row 44 is 890 mm up.
  rows = Trousers { flare: drainpipes, row_count: 45 }.rows()
  expect (rows[0], rows[33], rows[44]) == (600, 1760, 1410)
  expect Trousers { flare: flares, row_count: 45 }.rows()[0] == 2170
}

fn total(flare: Flare, row_count: RowCount) -> Int { Trousers { flare, row_count }.rows().sum() }

test "every notch wider adds thread" {
  for row_count in 24..=45 {
    for flare in 0..10 { expect total(flare, row_count) < total(flare + 1, row_count) }
  }
}

test "every notch finer adds thread" {
  for row_count in 24..45 {
    for flare in 0..=10 { expect total(flare, row_count) < total(flare, row_count + 1) }
  }
}
