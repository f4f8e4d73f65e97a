// When a guest is removed or moved, another guest's button can come under the finger.
import test_tabs { BrowserTab, css, open_tab, wait }
import ./choices { Choices }
import ./controls { open_thanking, thank }
import ./geometry { Point, point }
import ./link { ending_for }
import ./reading { check_gives_out, check_last_names, names_on_graph }
import ./samples { ann_briefly, bob, seated, tom }
import ./visit { Seat }
import ./wording { Wording }

with test_tabs

fn middle_of(tab: BrowserTab, button: Str) -> Point {
  box = tab.bounding_box(button)
  point(box.x + box.width / 2.0, box.y + box.height / 2.0)
}

// These two press whatever is at a spot in the window.
fn tap_at(tab: BrowserTab, spot: Point) {
  cloth = tab.bounding_box(css("main"))
  tab.finger_down(css("main"), spot.x - cloth.x, spot.y - cloth.y)
  tab.finger_up()
}

fn click_at(tab: BrowserTab, spot: Point) {
  cloth = tab.bounding_box(css("main"))
  tab.point_at(css("main"), spot.x - cloth.x, spot.y - cloth.y)
  tab.pointer_down()
  tab.pointer_up()
}

test "a second tap on the spot where Ann's Remove was removes nobody, until a second has passed" {
  set_time_limit(120s)
  tab = open_tab("/")
  tab.resize(390, 800)
  for guest in [ann_briefly, bob, tom] { thank(tab, guest) }
  spot = middle_of(tab, "Remove Ann")
  tap_at(tab, spot)

  // Stet itself drops a double press that's any quicker than half a second.
  gap = each(450ms, 550ms)
  wait(gap)
  tap_at(tab, spot)
  check_last_names(tab, "cat Bob Tom mother")
  check_gives_out(tab, "parked", "14.5 m")
  wait(1200ms - gap)
  tap_at(tab, spot)
  check_last_names(tab, "cat Tom mother")
  check_gives_out(tab, "tailcoat", "11.8 m")
}

test "a second click on the spot where Bob's Earlier was doesn't put him back, or take the focus" {
  set_time_limit(120s)
  tab = open_tab("/")
  tab.resize(1280, 720)
  for guest in [ann_briefly, bob] { thank(tab, guest) }
  tab.hover("Move Bob earlier")
  spot = middle_of(tab, "Move Bob earlier")
  click_at(tab, spot)
  wait(700ms)
  expect middle_of(tab, "Move Ann earlier").distance_to(spot) < 1.0
  click_at(tab, spot)
  check_last_names(tab, "cat Bob Ann mother")
  check_gives_out(tab, "parked", "12.0 m")
  expect tab.is_focused("Move Bob earlier")
}

test "Bob's own Earlier works again at once, and so does Enter" {
  tab = open_thanking([ann_briefly, bob])
  (is_by_key, gap) = each((false, 700ms), (true, 200ms))
  for _ in 0..2 {
    if is_by_key {
      tab.press_in("Move Bob earlier", "enter")
    } else {
      tab.click("Move Bob earlier")
    }

    wait(gap)
  }

  expect names_on_graph(tab)[4..] == ["teacher", "Bob", "cat", "Ann", "mother"]
}

test "his own scissors don't wait" {
  tab = open_thanking([ann_briefly, bob])
  tab.click("Remove Ann")
  tab.click("Unpick the cat")
  expect tab.is_visible("Restore the cat")
}

type Means = mouse | finger | key
type Button = remove | earlier | later | scissors | reword
type Pause = Int where 0 <= it <= 4

// A press on one of a guest's buttons, some quarters of a second after the last.
data Press { pause: Pause, means: Means, seat: Seat, button: Button }

fn label_of(tab: BrowserTab, button: Button, name: Str) -> Text {
  match button {
    :remove => "Remove {name}"
    :earlier | :later => "Move {name} {button.name}"
    :scissors => if tab.count("Unpick {name}") == 1 { "Unpick {name}" } else { "Restore {name}" }
    :reword => "Reword {name}"
  }
}

fn press_by(tab: BrowserTab, means: Means, label: Str) {
  match means {
    :mouse => tab.click(label)
    :finger => tab.tap(label)
    :key => tab.press_in(label, "enter")
  }
}

// Every press changes the page, apart from those that README.md says are ignored, which change
// nothing, not even the focus.
fn check_presses(presses: [Press]) {
  var names: List<Text> = ["Al", "Bo", "Cy"]
  guests = seated(names.map(name => Wording(name, "Hi.")))
  tab = open_tab("/" + ending_for(Choices { ramble: 0, guests }))
  tab.focus("Copy link")
  var left_to_wait = 0s, last_shifted = ""
  for i, press in presses {
    wait(250ms * press.pause)
    left_to_wait -= 250ms * press.pause
    if names.is_empty() { return }
    seat = press.seat % names.size
    name = copy names[seat]
    label = label_of(tab, press.button, name)
    if tab.is_disabled(label) { continue }

    (before, focus) = (tab.screen(), tab.name_of(css(":focus")))
    press_by(tab, press.means, label)
    if press.means != :key and left_to_wait > 0s and name != last_shifted {
      expect tab.screen() == before and tab.is_focused(focus)
      continue
    }

    expect tab.screen() != before
    if press.means != :key and press.button is :remove | :earlier | :later {
      left_to_wait = 1s
      last_shifted = name
    }

    if press.button == :remove { _ = names.remove(seat) }
    if press.button == :reword {
      names[seat] = "G{i}"
      if last_shifted == name { last_shifted = names[seat] }
      tab.type("Who", names[seat])
      tab.press("enter")
    }
  }
}

test "after a removal or a move, each of another guest's buttons waits for just a second" {
  set_time_limit(120s)
  first = Press { pause: 0, means: :mouse, seat: 2, button: each(Button.remove, :earlier) }
  button = each(Button.all)
  check_presses([first] + [0, 3, 1].map(pause => Press { pause, means: :mouse, seat: 0, button }))
}

test "the moved guest's buttons work at once, even under a new name or in a new seat" {
  check_presses([
    Press { pause: 0, means: :mouse, seat: 1, button: :earlier },
    Press { pause: 0, means: :mouse, seat: 1, button: :reword },
    Press { pause: 0, means: :key, seat: 0, button: :earlier },
    Press { pause: 0, means: :mouse, seat: 0, button: :scissors },
    Press { pause: 0, means: :mouse, seat: 1, button: :scissors },
  ])
}

test "a tap starts the wait and keeps to it, just as a click does" {
  set_time_limit(120s)
  check_presses(
    [Press { pause: 0, means: :finger, seat: 2, button: :earlier }]
      + Button.all.map(button => Press { pause: 0, means: :finger, seat: 0, button })
      + [
        Press { pause: 3, means: :finger, seat: 2, button: :scissors },
        Press { pause: 0, means: :finger, seat: 1, button: :remove },
        Press { pause: 3, means: :finger, seat: 0, button: :reword },
        Press { pause: 1, means: :finger, seat: 0, button: :later },
      ]
  )
}

// A finger needs Chromium, where 200 runs would take 20 minutes.
type Presses = List<Press> where it.size <= 8 and it.all(press => press.means != :finger)

test "in any run of clicks and keys, just those presses are ignored" (presses: Presses) {
  set_time_limit(120s)
  check_presses(presses)
}
