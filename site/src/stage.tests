// The man, the graph and the speech are separate drawings, which only the style sheets line up. So
// these tests measure them on the screen.
import test_tabs { BoundingBox, BrowserTab, css, open_tab }
import ./controls { evening_slider, open_mid_speech, thank }
import ./measuring { points }
import ./samples { ann, gran, tom }

with test_tabs

fn bottom(box: BoundingBox) -> F64 { box.y + box.height }

test "at any width, the graph runs from his ankles to his waist, and its marker is at his hem" {
  tab = open_tab("/")
  tab.type("Fineness of the knit", each("24", "45"))
  tab.type(evening_slider, "300")
  lowest_row = ".course:nth-child({tab.count(css(".loops[d='']")) + 1}) > :first-child"
  for width in [320, 899, 900, 1280, 1920] {
    tab.resize(width, 800)
    axes = tab.bounding_box(css(".axis"))
    legs = tab.bounding_box(css(".pinholes"))
    expect (axes.y - legs.y).abs() < 0.5 and (bottom(axes) - bottom(legs)).abs() < 0.5

    marker = tab.bounding_box(css(".now > :first-child"))
    hem = tab.bounding_box(css(lowest_row))
    expect hem.y < marker.y + marker.height / 2.0 < bottom(hem)
  }
}

fn pixels_per_unit(tab: BrowserTab, path: Str) -> F64 {
  across = points(tab, path, "d").map(hole => hole.x)
  (some(left), some(right)) = (across.min(), across.max()) else panic("the path is empty")
  tab.bounding_box(css(path)).width / (right - left)
}

test "the speech is drawn to the trousers' scale, in every layout and at any length" {
  set_time_limit(120s)
  tab = open_mid_speech()
  (ramble, guest_count) = each(("0", 0), ("7", 0), ("10", 0), ("10", 3))
  tab.type("How much he rambles", ramble)
  for guest in [ann, tom, gran][..guest_count] { thank(tab, guest) }
  for width in [320, 390, 600, 899, 900, 1099, 1280, 1920] {
    tab.resize(width, 800)
    stitches = pixels_per_unit(tab, ".word:first-child .strand")
    loops = pixels_per_unit(tab, ".course:last-child .loops")
    expect (stitches / loops - 1.0).abs() < 0.005
  }
}
