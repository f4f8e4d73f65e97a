import test_tabs { css, open_tab }

with test_tabs

// Each reading comes with the first notch that has it.
fn reading_at(notch: Int, readings: [(Int, Str)]) -> Text {
  readings.last_where(reading => reading.0 <= notch)?.1 else panic("that's off the slider")
}

test "each slider has the right reading at every notch" {
  tab = open_tab("/")
  cuts = [(0, "drainpipes"), (1, "slim"), (3, "straight"), (5, "bootcut"), (8, "flares")]
  for flare in 0..=10 {
    tab.type("Width of the legs", "{flare}")
    expect tab.texts(css(".reading"))[0] == reading_at(flare, cuts)
  }

  knits = [(24, "chunky"), (30, "aran"), (36, "light"), (41, "fine")]
  for rows in 24..=45 {
    tab.type("Fineness of the knit", "{rows}")
    expect tab.texts(css(".reading"))[1] == "{reading_at(rows, knits)}, {rows} rows"
  }

  manners = [
    (0, "to the point"), (1, "chatty"), (4, "wandering"), (7, "long-winded"), (10, "unstoppable"),
  ]
  for ramble in 0..=10 {
    tab.type("How much he rambles", "{ramble}")
    expect tab.texts(css(".reading"))[2] == reading_at(ramble, manners)
  }
}
