import ./speech { draft }

test "words stay inside their lines, and never overlap" {
  panel = each(Panel.beside, Panel.below)
  widest = "M".repeat(20)
  thanks: List<Text> = ["I {widest} {widest}", ".", ". ".repeat(3000)]
  words = draft(each(0..=10), thanks: thanks[..each(0, 3)])
  starts = lay_out(words, panel).starts
  for i, word in words {
    end = starts[i].x + word.lettering.width
    expect end <= panel.line_end
    if starts.get(i + 1) is some(next) { expect next.x > end or next.y >= starts[i].y + 33.0 }
  }
}

test "however much he rambles, the speech fits beside him" {
  expect lay_out(draft(each(0..=10)), :beside).height == stage_height
}
