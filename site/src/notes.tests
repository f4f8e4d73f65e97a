import test_tabs { css, open_tab }
import ./speech
import ./trousers { Trousers }

test "the notes give tonight's figures" with test_tabs {
  tab = open_tab("/")

  // Flares hold 52.92 m, and drainpipes 36.71 m.
  expect tab.texts(css(".notes b"))
    == ["96 cm", "1.7 m", "16.2 m", "8.5 m", "91", "46.2 m", "39.9 m"]
  expect tab.has_text(css(".notes"), "climbs steeply to the knee")

  tab.type("Width of the legs", "10")
  tab.click("Unpick the agent")
  expect tab.texts(css(".notes b"))
    == ["1.7 m", "1.7 m", "16.2 m", "8.5 m", "78", "39.9 m", "52.9 m"]
  expect tab.has_text(css(".notes"), "Narrow them to see it race.")
}

test "in every knit, flares buy more than the longest paragraph that he could say" {
  paragraphs = plot.bands(speech.draft(speech.most_ramble), speech.usual_order)
  for row_count in trousers.fewest_rows..=trousers.most_rows {
    extra = Trousers { flare: flares, row_count }.rows().sum()
      - Trousers { flare: drainpipes, row_count }.rows().sum()
    expect paragraphs.all(band => band.to - band.from < extra)
  }
}
