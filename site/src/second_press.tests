// When a guest is removed or moved, another guest's button can come under the finger.
import test_tabs { BrowserTab, css, open_tab, wait }
import ./geometry { Point, point }
import ./visit { open_thanking, thank }
import ./wording { Wording, ann_briefly, tom }

with test_tabs

const bob = Wording("Bob", "I thank Bob, who parked.")

fn middle_of(tab: BrowserTab, button: Str) -> Point {
  box = tab.bounding_box(button)
  point(box.x + box.width / 2.0, box.y + box.height / 2.0)
}

// These two press whatever is at a spot in the window.
fn tap_at(tab: BrowserTab, spot: Point) {
  cloth = tab.bounding_box(css("main"))
  tab.finger_down(css("main"), spot.x - cloth.x, spot.y - cloth.y)
  tab.finger_up()
}

fn click_at(tab: BrowserTab, spot: Point) {
  cloth = tab.bounding_box(css("main"))
  tab.point_at(css("main"), spot.x - cloth.x, spot.y - cloth.y)
  tab.pointer_down()
  tab.pointer_up()
}

fn check_speech(tab: BrowserTab, last_names: Str, word: Str, short_by: Str) {
  expect tab.texts(css(".band text")).join(" ").ends_with("{last_names} mother")
  expect tab.texts(css(".verdict strong"))
    == ["The thread gives out at “{word}”, {short_by} short."]
}

test "a second tap on the spot where Ann's Remove was removes nobody, until a second has passed" {
  set_time_limit(120s)
  tab = open_tab("/")
  tab.resize(390, 800)
  for guest in [ann_briefly, bob, tom] { thank(tab, guest) }
  spot = middle_of(tab, "Remove Ann")
  tap_at(tab, spot)

  // Stet itself drops a double press that's any quicker than half a second.
  gap = each(450ms, 550ms)
  wait(gap)
  tap_at(tab, spot)
  check_speech(tab, "cat Bob Tom", "parked", "14.5 m")
  wait(1200ms - gap)
  tap_at(tab, spot)
  check_speech(tab, "cat Tom", "tailcoat", "11.8 m")
}

test "a second click on the spot where Bob's Earlier was doesn't put him back, or take the focus" {
  set_time_limit(120s)
  tab = open_tab("/")
  tab.resize(1280, 720)
  for guest in [ann_briefly, bob] { thank(tab, guest) }
  tab.hover("Move Bob earlier")
  spot = middle_of(tab, "Move Bob earlier")
  click_at(tab, spot)
  wait(700ms)
  expect middle_of(tab, "Move Ann earlier").distance_to(spot) < 1.0
  click_at(tab, spot)
  check_speech(tab, "cat Bob Ann", "parked", "12.0 m")
  expect tab.is_focused("Move Bob earlier")
}

test "Bob's own Earlier works again at once, and so does Enter" {
  tab = open_thanking([ann_briefly, bob])
  (is_by_key, gap) = each((false, 700ms), (true, 200ms))
  for _ in 0..2 {
    if is_by_key {
      tab.press_in("Move Bob earlier", "enter")
    } else {
      tab.click("Move Bob earlier")
    }

    wait(gap)
  }

  expect tab.texts(css(".band text"))[4..] == ["teacher", "Bob", "cat", "Ann", "mother"]
}
