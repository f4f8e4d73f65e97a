import test_tabs { BrowserTab, css }
import ./controls { evening_slider, open_thanking, unpick_all_five, wait_for_other_guests_buttons }
import ./geometry { Point, point }
import ./measuring { numbers, points }
import ./reading { names_on_graph }
import ./samples { ann_briefly, every_placing, gran, nearly_12_m, seated, tom }
import ./wording { Wording }

test "names stay put where there's room, and otherwise make way" {
  wishes = [(20, 50), (150, 50), (300, 50), (301, 50), (302, 50)]
  expect spread(wishes.map(((end, reach)) => Wish { end, reach }), 30) == [50, 150, 274, 304, 334]
}

fn wide_guests(letters: Int) -> Guests {
  seated(["WW", "WM", "MW"].map(start => Wording(start + "W".repeat(letters - 2), ".")))
}

// The more names follow one, the further left it can be pushed, so three guests are the worst case.
test "there's room for all ten, wherever the guests are and however wide their names" {
  panel = each(Panel.all)
  for guests in every_placing(wide_guests(each(2..=12))) {
    slant = slant_for(guests, panel)
    wishes = guests.topics().map(topic => {
      Wish { end: last_end, reach: reach(guests.name_of(topic), panel, slant) }
    })

    for i, end in spread(wishes, spacing(panel, slant)) { expect end >= wishes[i].reach }
  }
}

test "while the guests follow the cat, even the widest names keep the usual slant" {
  expect slant_for(wide_guests(12), each(Panel.all)) == :gentle
}

fn end_of_name(tab: BrowserTab, index: Int) -> Point {
  placing = numbers(tab, ".band:nth-child({index + 1}) text", "transform")
  point(placing[0], placing[1])
}

fn check_names(tab: BrowserTab, count: Int) {
  for width in [320, 1280] {
    tab.resize(width, 800)
    graph = tab.bounding_box(css(".graph"))
    boxes = tab.bounding_boxes(css(".band text"))
    expect boxes.size == count

    // They all slant alike, so two are clear if their ends are a line of type apart, across the
    // slant.
    line = tab.bounding_box(css("text", text: "knee")).height * 340.0 / graph.width
    slant = -numbers(tab, ".band:first-child text", "transform")[2].to_radians()
    for i, box in boxes {
      expect graph.x <= box.x and box.x + box.width <= graph.x + graph.width
      expect box.y + box.height <= graph.y + graph.height
      if i > 0 {
        expect (end_of_name(tab, i) - end_of_name(tab, i - 1)).x * slant.sin() >= line
      }
    }
  }
}

const brief_guests = [
  Wording("Zoë", "Zoë O'Neill-Díaz, for 25 years!"),
  Wording("Uncle Walter", "Hi."),
  Wording("Aunt Winnie", "Hi."),
]

test "all ten names can be read, though two paragraphs are only “Hi.”" with test_tabs {
  set_time_limit(120s)
  tab = open_thanking(brief_guests)
  expect names_on_graph(tab)[5..] == ["cat", "Zoë", "Uncle Walter", "Aunt Winnie", "mother"]
  check_names(tab, 10)
}

test "the widest names aren't cut off, even on the shortest band at the far left" with test_tabs {
  set_time_limit(120s)
  name = each("W", "m", "O", "0").repeat(12)
  tab = open_thanking([Wording(name, "."), Wording("Al", nearly_12_m), Wording("Bo", nearly_12_m)])
  check_names(tab, 10)
  unpick_all_five(tab)
  check_names(tab, 5)
}

test "all ten names can be read once guests have moved" with test_tabs {
  set_time_limit(120s)
  tab = open_thanking([ann_briefly, tom, gran])
  tab.click("Move Ann later")
  wait_for_other_guests_buttons()
  for _ in 0..3 { tab.click("Move Gran earlier") }
  check_names(tab, 10)
}

test "the widest names aren't cut off just after the greeting, with eight to follow"
    with test_tabs {
  set_time_limit(120s)
  name = each("W", "m").repeat(12)
  tab = open_thanking([Wording(name, "."), tom, gran])
  for _ in 0..5 { tab.click("Move {name} earlier") }
  check_names(tab, 10)
}

test "each name is tied to the middle of its own band" with test_tabs {
  tab = open_thanking(brief_guests)
  for topic in Topic.all {
    band = "[data-topic={topic.name}]"
    [from, to] = points(tab, "{band} .tie", "d") else panic("that isn't one thread")
    middle = numbers(tab, "{band} rect", "x")[0] + numbers(tab, "{band} rect", "width")[0] / 2.0
    expect (from.x - middle).abs() < 0.01
    expect to.distance_to(end_of_name(tab, Int(topic))) < 11.0
  }
}

test "on a phone, the needle still finds the knot when a name has lengthened the stage"
    with test_tabs {
  set_time_limit(120s)
  tab = open_thanking([Wording("W".repeat(12), nearly_12_m)])
  tab.type(evening_slider, "400")
  tab.resize(320, 700)
  (needle, knot) = (tab.bounding_box(css(".needle")), tab.bounding_box(css(".speech .bead")))
  expect knot.x < needle.x < knot.x + knot.width
  expect knot.y < needle.y + needle.height < knot.y + knot.height
}

test "on a phone, the thread from his ankle passes under all the names" with test_tabs {
  set_time_limit(120s)
  tab = open_thanking(brief_guests[..each(1, 3)])
  tab.resize(320, 700)
  stage = tab.bounding_box(css(".stage"))
  boxes = tab.bounding_boxes(css(".band text"))
  for bend in points(tab, ".loose .strand", "d") {
    at = point(stage.x, stage.y) + bend * (stage.width / 600.0)
    expect not boxes.any(box => 0.0 < at.x - box.x < box.width and 0.0 < at.y - box.y < box.height)
  }
}
