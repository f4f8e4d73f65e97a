import test_tabs { BrowserTab, css, open_tab, wait }
import ./controls { evening_slider, open_mid_speech }
import ./reading { position_in_speech }

with test_tabs

fn start_playing(notch: Str) -> BrowserTab {
  tab = open_tab("/")
  tab.set_frame_rate(5)
  tab.type(evening_slider, notch)
  tab.click("Let him speak")
  tab
}

fn notch_of(tab: BrowserTab) -> Int { tab.value(evening_slider).to_int() else panic("no number") }

test "he speaks a metre a second, which is ten notches, until he's paused" {
  tab = start_playing("0")
  wait(3s)
  tab.click("Pause")
  paused_at = notch_of(tab)
  expect 26 <= paused_at <= 30
  wait(3s)
  expect notch_of(tab) == paused_at
}

test "he stops at the knot, and can start again from the top" {
  tab = start_playing("390")
  wait(2s)
  expect notch_of(tab) == 400
  tab.click("From the top")
  expect notch_of(tab) == 0
  wait(1s)
  expect 0 < notch_of(tab) <= 10
}

test "dragging the evening takes it over" {
  tab = start_playing("0")
  wait(1s)
  tab.type(evening_slider, "200")
  wait(1s)
  expect notch_of(tab) == 200 and tab.is_visible("Let him speak")
}

test "he can be rescued while he's speaking" {
  tab = start_playing("380")
  wait(1s)
  tab.click("Unpick the committee")
  wait(1s)
  expect tab.is_visible("From the top") and tab.count(css(".heart")) == 2
}

test "he waits while the tab is hidden" {
  tab = start_playing("0")
  wait(1s)
  tab.hide()
  wait(1m)
  tab.show()
  wait(400ms)
  expect notch_of(tab) < 20
}

test "a change of trousers keeps his place in the speech" {
  tab = open_mid_speech()
  tab.type("Width of the legs", "10")
  expect position_in_speech(tab) == "Word 22 of 91: subcommittee,"
}

test "dragging to the end finishes a speech that has only 26 mm to go" {
  tab = open_tab("/")
  tab.type(evening_slider, "381")
  tab.click("Unpick the committee")
  tab.press_in(evening_slider, "end")
  expect tab.count(css(".heart")) == 2 and tab.is_visible("From the top")
}
