// The speech, pencilled on the cloth and stitched over as he says it.
import icons { Icon }
import ./alterations
import ./cloth
import ./guests { Direction }
import ./layout { button_row_drop }
import ./mother { Mother, hoop_radius }
import ./needlework { EndKnot, Thread }
import ./playback
import ./sampler
import ./second_press
import ./speech { Topic, Word }
import ./thank_form
import ./thread { Length, Place }

pub view SpeechPanel() {
  <section class="speech" aria-label="The speech">
    <svg
      viewBox="0 0 {cloth.panel.width} {cloth.lines.height}"
      role="img"
      aria-label={sampler.words.map(word => word.text).join(" ")}
    >
      for i, word in sampler.words { <StitchedWord word={word} laid={playback.scene.laid[i]}/> }
      if sampler.outcome is :gives_out(knot, _) { <LastWord knot={knot}/> }
      for word in sampler.draft {
        if not sampler.unpicked.has(word.topic) { continue }
        <path class="unpicked" d={word.lettering.path()} transform={placement(word)}/>
      }
      <Portrait/>
    </svg>
    // A guest's seat can change, so it's by name that their buttons go with them.
    for topic in sampler.guests.topics() key sampler.guests.name_of(topic) {
      if topic.can_unpick { <Scissors topic={topic}/> }
      if topic.seat is some(seat) { <Alterations topic={topic} seat={seat}/> }
    }
  </section>
}

fn placement(word: Word) -> Text { "translate({cloth.lines.starts[word.number].svg()})" }

view StitchedWord(word: Word, laid: Length) {
  live is_done = laid == word.lettering.length()

  <g class="word" class.done={@is_done} data-word={word.text} transform={placement(word)}>
    if not @is_done { <path class="pencil" d={word.lettering.path()}/> }
    if laid > 0 { <Thread class="wool" d={word.lettering.path_to(laid)}/> }
  </g>
}

// The word where the thread gives out is underlined, and has the knot at the very spot.
view LastWord(knot: Place) {
  word = sampler.words[knot.piece]

  <path class="underline" d="M0 8H{word.lettering.width}" transform={placement(word)}/>
  <EndKnot at={cloth.point_in_speech(knot)}/>
}

fn first_baseline(topic: Topic) -> F64 {
  first = sampler.draft.find_where(word => word.topic == topic) else panic("a paragraph is empty")
  cloth.lines.starts[first].y
}

// She takes the place in the margin where the other paragraphs have their scissors.
view Portrait() {
  radius = min(hoop_radius, (cloth.panel.width - cloth.panel.line_end) / 2.0)
  x = cloth.panel.width - radius

  <g transform="translate({x} {first_baseline(:mother) + 8.0}) scale({radius / hoop_radius})">
    <Mother is_thanked={playback.scene.needle is none}/>
  </g>
}

// A press that's ignored doesn't take the focus either.
view ParagraphButton(topic: Topic, on.press: PointerEvent, children: view(), ...button) {
  fn is_ignored(press: PointerEvent) -> Bool {
    topic.seat is not none and second_press.is_ignored(sampler.guests.name_of(topic), press)
  }

  <button
    ...
    on.mousedown={if is_ignored(event) { event.prevent_default() }}
    on.click={if not is_ignored(event) { on.press(event) }}
  >
    children()
  </button>
}

view Scissors(topic: Topic) {
  live is_unpicked = sampler.unpicked.has(topic)
  live verb = if @is_unpicked { "Restore" } else { "Unpick" }
  live whom = if topic.seat is none { "the {topic.name}" } else { sampler.guests.name_of(topic) }

  <ParagraphButton
    topic={topic}
    class="sewn scissors"
    class.inked={@is_unpicked}
    aria-label="{@verb} {@whom}"
    style.top="{(first_baseline(topic) - 6.0) * 100.0 / cloth.lines.height}%"
    on.press={sampler.unpick_or_restore(topic)}
  >
    <Icon name={if @is_unpicked { icons.undo_2 } else { icons.scissors }}/>
    <span>{@verb}</span>
  </ParagraphButton>
}

// These wait while the form is open, so that what's typed isn't lost or given to the wrong guest.
view Alterations(topic: Topic, seat: Size) {
  name = sampler.guests.name_of(topic)
  last =
    sampler.draft.find_last_where(word => word.topic == topic) else panic("a paragraph is empty")
  middle = cloth.lines.starts[last].y + button_row_drop

  <div class="alterations" style.top="{middle * 100.0 / cloth.lines.height}%">
    <ParagraphButton
      topic={topic}
      id="reword-{seat}"
      class="sewn"
      aria-label="Reword {name}"
      disabled={thank_form.is_open}
      on.press={thank_form.open(:reword(seat))}
    >
      <Icon name={icons.pencil}/>
      "Reword"
    </ParagraphButton>
    <ParagraphButton
      topic={topic}
      class="sewn"
      aria-label="Remove {name}"
      disabled={thank_form.is_open}
      on.press={
        alterations.remove(seat, value)
        Window.focus("thank")
      }
    >
      <Icon name={icons.x}/>
      "Remove"
    </ParagraphButton>
    for direction in Direction.all {
      <Mover topic={topic} seat={seat} direction={direction}/>
    }
  </div>
}

view Mover(topic: Topic, seat: Size, direction: Direction) {
  name = sampler.guests.name_of(topic)

  <ParagraphButton
    topic={topic}
    id="move-{seat}-{direction.name}"
    class="sewn mover"
    aria-label="Move {name} {direction.name}"
    disabled={thank_form.is_open or not sampler.guests.can_move(seat, direction)}
    on.press={move_and_follow(seat, direction, value)}
  >
    <Icon name={if direction == :earlier { icons.arrow_up } else { icons.arrow_down }}/>
    <span>{direction.label}</span>
  </ParagraphButton>
}

// The focus goes with the pressed button, or if that's now disabled, to the other one.
fn move_and_follow(seat: Size, direction: Direction, press: PointerEvent) {
  new_seat = alterations.move(seat, direction, press)
  onward = if sampler.guests.can_move(new_seat, direction) {
    direction
  } else {
    direction.opposite()
  }

  button = "move-{new_seat}-{onward.name}"
  Window.scroll_into_view(button)
  Window.focus(button)
}
