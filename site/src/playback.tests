// What becomes of his place in the evening when the speech changes.
import test_tabs { BrowserTab, open_tab }
import ./controls { evening_slider, open_thanking, stitch_in }
import ./reading { position_in_speech, used }
import ./samples { ann_briefly }

with test_tabs

test "thread that Unpick gave back is taken up by any longer speech, as far as he had got" {
  tab = open_tab("/")
  tab.type(evening_slider, "380")
  expect used(tab) == "37.9 m"
  for who in ["committee", "agent", "cat"] { tab.click("Unpick the {who}") }
  expect used(tab) == "23.8 m"
  tab.type("How much he rambles", "10")
  expect used(tab) == "26.7 m"
  tab.click("Restore the cat")
  expect used(tab) == "34.6 m" and position_in_speech(tab) == "The end of the speech"
  tab.click("Restore the committee")
  expect used(tab) == "37.9 m" and position_in_speech(tab) == "Word 76 of 90: And"
}

fn open_with_thread_given_back() -> BrowserTab {
  tab = open_thanking([ann_briefly])
  tab.type("Width of the legs", "10")
  tab.type(evening_slider, "390")
  expect used(tab) == "48.1 m"
  tab.click("Unpick the cat")
  expect used(tab) == "41.4 m"
  tab
}

test "Restore takes the thread up again, even after a rewording that was refused" {
  tab = open_with_thread_given_back()
  if each(false, true) {
    tab.click("Reword Ann")
    stitch_in(tab, "Mother", ann_briefly.text)
    tab.click("Cancel")
  }

  tab.click("Restore the cat")
  expect used(tab) == "48.1 m"
}

test "after a rewording, even to the very same words, it doesn't" {
  tab = open_with_thread_given_back()
  tab.click("Reword Ann")
  tab.click("Stitch it in")
  tab.click("Restore the cat")
  expect used(tab) == "41.4 m" and position_in_speech(tab) == "Word 85 of 98: finally,"
}
