import test_tabs { BrowserTab, css, open_tab, wait }
import ./controls { evening_slider, open_thanking, setting_sliders, thank }
import ./link { forged }
import ./measuring { loops_match, thread_in_trousers }
import ./reading { check_gives_out, heard, names_on_graph }
import ./samples { ann, gran, seated, tom }
import ./visit { open_after }
import ./wording { Wording }

with test_tabs

const notice = "That link has come unravelled."

fn write_speech() -> BrowserTab {
  tab = open_thanking([ann, tom, gran])
  tab.click("Unpick the agent")
  tab.click("Unpick Tom")
  for i, value in ["4", "35", "3"] { tab.type(setting_sliders[i], value) }
  tab
}

// Returns the link without its site.
fn press_copy(tab: BrowserTab) -> Text {
  tab.click("Copy link")
  whole = tab.copied() else panic("nothing was copied")
  expect whole.starts_with("http") and tab.is_visible("Link copied.")
  "/" + whole.split('/').list()[3..].join("/")
}

// All that shows, apart from the address.
fn shown(tab: BrowserTab) -> Text { tab.screen().cut('\n').1 else panic("the page is blank") }

test "a copied link opens the same speech at his ankle, and so does a reload" {
  sender = write_speech()
  at_start = shown(sender)
  sender.type(evening_slider, "400")
  sent = press_copy(sender)
  expect sent == sender.address()
  sender.reload()
  expect shown(sender) == at_start

  tab = open_tab(
    each(sent, sent + "&utm_source=x", sent.replace("#", "?utm_source=x#")),
    browser: "fresh",
  )
  wait(1s)
  expect shown(tab) == at_start
  expect setting_sliders.map(slider => tab.value(slider)) == ["4", "35", "3"]
  expect tab.value(evening_slider) == "0"
  expect tab.is_visible("Restore the agent") and tab.is_visible("Restore Tom")
  tab.type(evening_slider, "400")
  expect loops_match(thread_in_trousers(tab), 1062)
}

const anns_link =
  "/#v=1&legs=2&rows=32&ramble=7&who=Ann&says=I+thank+Ann%2C+who+drove+me+here.&check=d719905a"

test "a link that was sent before guests could move opens as it did" {
  tab = open_tab(anns_link)
  expect not tab.is_visible(notice)
  expect names_on_graph(tab)[5..] == ["cat", "Ann", "mother"]
  check_gives_out(tab, "drove", "9.4 m")
  expect press_copy(tab) == anns_link
}

test "a guest who's called “the cat” is unpicked apart from the cat, on the page and in its link" {
  sender = open_thanking([Wording("the cat", "Hi.")])
  sender.click(css(".scissors:has(+ .alterations)"))
  for who in ["teacher", "agent"] { sender.click("Unpick the {who}") }
  expect sender.address()
    == "/#v=1&legs=2&rows=32&ramble=7&unpicked=agent&unpicked=teacher"
      + "&who=the+cat&says=Hi.&unpicked=the+cat&check=ddd2974b"
  for tab in [sender, open_tab(sender.address(), browser: "fresh")] {
    expect names_on_graph(tab) == ["greeting", "committee", "rivals", "cat", "mother"]
    expect tab.has_text(css(".verdict"), "still wearing 6.3 m") and not tab.is_visible(notice)
    expect heard(tab) == heard(sender)
  }
}

test "an escaped link opens the usual speech with a notice, and a stranger's ending with none" {
  usual = heard(open_tab("/"))
  for (address, is_damaged) in [
    (anns_link.replace("=", "%3D").replace("&", "%26"), true),
    (anns_link.replace("=", "%3D"), true),
    (anns_link.replace("=", "%253D").replace("&", "%2526"), true),
    ("/#v%3", true),
    ("/#top", false),
    ("/#utm_source=x", false),
  ] {
    tab = open_tab(address)
    expect tab.is_visible(notice) == is_damaged and heard(tab) == usual
  }
}

test "a link that's damaged or would be refused opens the usual speech, with a notice" {
  sent = press_copy(write_speech())
  usual = heard(open_tab("/"))
  for address in [
    Text(sent[..sent.size - 5]),
    forged(sent, "rows=35", "rows=46"),
    forged(sent, "&check", "&who=Al&says=Hi.&check"),
    forged(sent, "tailcoat", "🙂"),
    sent.replace("tailcoat", "%E0%"),
  ] {
    tab = open_tab(address)
    expect tab.is_visible(notice) and heard(tab) == usual
    expect setting_sliders.map(slider => tab.value(slider)) == ["2", "32", "7"]
  }
}

test "the notice goes, and the address is mended, at a change or a copy" {
  tab = open_tab("/#v=1&legs")
  expect tab.is_visible(notice)
  tab.click(each("Unpick the cat", "Copy link"))
  expect not tab.is_visible(notice)
  tab.reload()
  expect not tab.is_visible(notice)
}

test "the page stops saying that the link is copied once it's out of date" {
  tab = open_tab("/?utm_source=x")
  expect press_copy(tab) == "/"
  tab.click("Unpick the cat")
  expect not tab.is_visible("Link copied.")
}

test "changes add no steps to Back, and undoing them gives the plain address" {
  tab = open_tab("/?earlier")
  tab.visit("/")
  thank(tab, ann)
  tab.type("Width of the legs", "9")
  expect tab.address().contains("legs=9")
  tab.type("Width of the legs", "2")
  tab.click("Remove Ann")
  expect tab.address() == "/"
  tab.back()
  expect tab.address() == "/?earlier"
}

test "a link that's pasted over another opens, even while he speaks and a guest is being reworded" {
  other = open_after([:widen(7), :snip(:cat)])
  tab = open_thanking([ann])
  before = shown(tab)
  tab.set_frame_rate(5)
  tab.click("Let him speak")
  tab.click("Reword Ann")
  wait(1s)
  tab.visit(other.address())
  wait(1s)
  expect shown(tab) == shown(other)
  tab.back()
  expect shown(tab) == before
}

test "the notice is in sight at once, and no slider moves when it goes" {
  set_time_limit(120s)
  tab = open_tab("/#v")
  tab.resize(each(320, 700, 1280), 700)
  (box, sliders_box) = (tab.bounding_box(css("[role=alert]")), tab.bounding_box(css(".settings")))
  expect 0.0 < box.y and box.y + box.height < sliders_box.y
  tab.type("Width of the legs", "3")
  expect tab.bounding_box(css(".settings")) == sliders_box
}

test "a change of address leaves the scroll and the focus where they were" {
  set_time_limit(120s)
  tab = open_tab("/")
  tab.resize(320, 500)
  tab.focus("Unpick the cat")
  stage = tab.bounding_box(css(".stage"))
  for next in ["Restore the cat", "Unpick the cat"] {
    tab.press("enter")
    expect tab.is_focused(next) and tab.bounding_box(css(".stage")) == stage
  }
}

test "a link with the most words that a speech can have opens" {
  set_time_limit(120s)
  crowd = seated(["A", "B", "C"].map(name => Wording(name, ". ".repeat(3000))))
  tab = open_tab("/" + link.ending_for(Choices { guests: crowd }))
  expect tab.has_text(css(".notes"), "These 9091 words need 82.2 m")
}

type LockedClipboard {}

LockedClipboard is Copier {
  fn put(self, _text: Str) -> Copier.put { :refused }
}

test "if the browser won't copy, the page says so" with Copier = LockedClipboard {} {
  tab = open_tab("/")
  tab.click("Copy link")
  expect tab.texts(css(".copying")) == ["Not copied. Use the address bar."]
}
