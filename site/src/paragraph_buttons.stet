// The buttons that lie over the speech: scissors beside a paragraph, and a row under a guest's.
import icons { Icon }
import ./alterations
import ./cloth
import ./guests { Direction }
import ./layout { button_row_drop }
import ./sampler
import ./second_press
import ./speech { Topic }
import ./thank_form { Purpose }

pub view ParagraphButtons() {
  // A guest's seat can change, so it's by name that their buttons go with them.
  for topic in sampler.guests.topics() key sampler.guests.name_of(topic) {
    if topic.can_unpick { <Scissors topic={topic}/> }
    if topic.seat is some(seat) { <Alterations seat={seat}/> }
  }
}

// His own paragraphs have no seat, and never wait. A press that's ignored doesn't take the focus.
view ParagraphButton(seat: Size?, on.press: PointerEvent, children: view(), ...button) {
  fn is_ignored(press: PointerEvent) -> Bool {
    seat is some(taken) and second_press.is_ignored(sampler.guests.name_at(taken), press)
  }

  <button
    ...
    on.mousedown={if is_ignored(event) { event.prevent_default() }}
    on.click={if not is_ignored(event) { on.press(event) }}
  >
    children()
  </button>
}

view Scissors(topic: Topic) {
  live is_unpicked = sampler.unpicked.has(topic)
  live verb = if @is_unpicked { "Restore" } else { "Unpick" }
  live whom = if topic.seat is none { "the {topic.name}" } else { sampler.guests.name_of(topic) }

  <ParagraphButton
    seat={topic.seat}
    class="sewn scissors"
    class.inked={@is_unpicked}
    aria-label="{@verb} {@whom}"
    style.top="{(cloth.first_baseline(topic) - 6.0) * 100.0 / cloth.lines.height}%"
    on.press={sampler.unpick_or_restore(topic)}
  >
    <Icon name={if @is_unpicked { icons.undo_2 } else { icons.scissors }}/>
    <span>{@verb}</span>
  </ParagraphButton>
}

// These wait while the form is open, so that what's typed isn't lost or given to the wrong guest.
view Alterations(seat: Size) {
  name = sampler.guests.name_at(seat)
  last = sampler.draft.find_last_where(word => word.topic.seat == seat)
    else panic("a paragraph is empty")
  middle = cloth.lines.starts[last].y + button_row_drop

  <div class="alterations" style.top="{middle * 100.0 / cloth.lines.height}%">
    <ParagraphButton
      seat={seat}
      id={Purpose.reword(seat).button_id()}
      class="sewn"
      aria-label="Reword {name}"
      disabled={thank_form.is_open}
      on.press={thank_form.open(:reword(seat))}
    >
      <Icon name={icons.pencil}/>
      "Reword"
    </ParagraphButton>
    <ParagraphButton
      seat={seat}
      class="sewn"
      aria-label="Remove {name}"
      disabled={thank_form.is_open}
      on.press={
        alterations.remove(seat, value)
        Window.focus(Purpose.add.button_id())
      }
    >
      <Icon name={icons.x}/>
      "Remove"
    </ParagraphButton>
    for direction in Direction.all { <Mover seat={seat} direction={direction}/> }
  </div>
}

view Mover(seat: Size, direction: Direction) {
  <ParagraphButton
    seat={seat}
    id={mover_id(seat, direction)}
    class="sewn mover"
    aria-label="Move {sampler.guests.name_at(seat)} {direction.name}"
    disabled={thank_form.is_open or not sampler.guests.can_move(seat, direction)}
    on.press={move_and_follow(seat, direction, value)}
  >
    <Icon name={if direction == :earlier { icons.arrow_up } else { icons.arrow_down }}/>
    <span>{direction.label}</span>
  </ParagraphButton>
}

fn mover_id(seat: Size, direction: Direction) -> HtmlName { "move-{seat}-{direction.name}" }

// The focus goes with the pressed button, or if that's now disabled, to the other one.
fn move_and_follow(seat: Size, direction: Direction, press: PointerEvent) {
  new_seat = alterations.move(seat, direction, press)
  onward = if sampler.guests.can_move(new_seat, direction) {
    direction
  } else {
    direction.opposite()
  }

  button = mover_id(new_seat, onward)
  Window.scroll_into_view(button)
  Window.focus(button)
}
