// Helpers that work the page's controls, as a visitor would.
import test_tabs { BrowserTab, open_tab, wait }
import ./wording { Wording }

pub const setting_sliders: List<Text> = [
  "Width of the legs",
  "Fineness of the knit",
  "How much he rambles",
]

pub const evening_slider = "Drag through the evening"

// Opens the page and goes 10.891 m in, where his hems are on his shins.
pub fn open_mid_speech() -> BrowserTab {
  tab = open_tab("/")
  tab.type(evening_slider, "109")
  tab
}

// That leaves the greeting, his mother and any guests.
pub fn unpick_all_five(tab: BrowserTab) {
  for who in ["committee", "agent", "rivals", "teacher", "cat"] { tab.click("Unpick the {who}") }
}

// Fills in the form that's open, and sends it.
pub fn stitch_in(tab: BrowserTab, name: Str, text: Str) {
  tab.type("Who", name)
  tab.type("What he says", text)
  tab.click("Stitch it in")
}

// Pasting is much quicker than typing.
pub fn paste_in(tab: BrowserTab, wording: Wording) {
  tab.paste("Who", wording.name)
  tab.paste("What he says", wording.text)
  tab.click("Stitch it in")
}

pub fn thank(tab: BrowserTab, wording: Wording) {
  tab.click("Thank someone")
  paste_in(tab, wording)
}

pub fn open_thanking(wordings: [Wording]) -> BrowserTab {
  tab = open_tab("/")
  for wording in wordings { thank(tab, wording) }
  tab
}

// Once a click has removed or moved a guest, the others' buttons ignore clicks for a second.
pub fn wait_for_other_guests_buttons() { wait(1s) }
