// Which layout the cloth has, in the window or on paper, and where that puts the words and names.
import browser { window }
import ./geometry { Point }
import ./layout { Panel, lay_out }
import ./names
import ./sampler
import ./speech { Topic }
import ./thread { Place }

pub var panel = fitting_panel()

pub live lines = lay_out(sampler.draft, @panel)
pub live slant = names.slant_for(sampler.guests, @panel)
pub live stage_bottom = names.stage_bottom(sampler.guests, @panel)

pub fn point_in_speech(place: Place) -> Point {
  word = sampler.words[place.piece]
  @lines.starts[word.number] + word.lettering.point_at(place.along)
}

pub fn first_baseline(topic: Topic) -> F64 {
  first = sampler.draft.find_where(word => word.topic == topic) else panic("a paragraph is empty")
  @lines.starts[first].y
}

// The style sheets follow this choice, by a class. A media query of their own could disagree with
// it, as one does on paper, or where a zoomed window's width is rounded.
fn fitting_panel() -> Panel {
  if Window.size().0 < 900 { :below } else { :beside }
}

task follow_window {
  loop {
    await Window.wait_for(["resize"])
    @panel = fitting_panel()
  }
}

// Below him, the speech wouldn't fit on a sheet. Beside him the page is shorter, and loses its
// scroll.
task prepare_for_paper {
  loop {
    await Window.wait_for(["beforeprint"])
    scrolled = window.scroll_y
    @panel = :beside
    await Window.wait_for(["afterprint"])
    @panel = fitting_panel()
    await next_draw()
    window.scroll_to(0, scrolled)
  }
}
