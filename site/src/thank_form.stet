// The form in which a visitor writes a paragraph.
import ./alterations
import ./sampler
import ./thread { in_words }
import ./wording { Field, Refusal, Wording, can_stitch, cost }

pub type Purpose = add | reword(seat: Size)

// The id of the button that opens the form for this.
pub fn Purpose.button_id(self) -> HtmlName {
  match self {
    :add => "thank"
    :reword(seat) => "reword-{seat}"
  }
}

var purpose: Purpose? = none
pub live is_open = @purpose is not none

pub fn open(to: Purpose) { @purpose = to }
pub fn abandon() { @purpose = none }

// The focus goes back to the button that opened the form, or if that's disabled, to the last guest.
fn close() {
  opener: Purpose = match @purpose {
    some(:reword(seat)) => :reword(seat)
    _ if sampler.guests.is_full() => :reword(sampler.guests.list.size - 1)
    else => :add
  }

  Window.focus(opener.button_id())
  @purpose = none
}

pub view ThankForm() {
  match @purpose {
    some(:add) => <Form first={Wording("", "")}/>
    some(:reword(seat)) => <Form first={sampler.guests.list[seat].wording}/>
    none => {}
  }
}

fn give_to_him(wording: Wording) {
  if @purpose is some(:reword(seat)) {
    alterations.reword(seat, wording)
  } else {
    alterations.add(wording)
  }
}

// Shows the whole form, or in a short window, at least this field.
fn go_to_field(field: Field) {
  Window.scroll_into_view("thanks")
  Window.scroll_into_view(field.name)
  Window.focus(field.name)
}

view Form(first: Wording) {
  var name = first.name
  var text = first.text
  var refusal: Refusal? = none
  live typed = Wording(@name, @text)

  fn stitch_in() {
    give_to_him(@typed) catch why {
      @refusal = why
      go_to_field(why.field())
      return
    }

    close()
  }

  task come_into_sight { go_to_field(:who) }

  <form
    id="thanks"
    aria-label="Your paragraph"
    on.submit={stitch_in()}
    on.input={@refusal = none}
    on.keydown.escape={close()}
  >
    <label>
      {Field.who.label}
      <input
        id="who"
        autocomplete="off"
        aria-invalid={@refusal?.field() == :who}
        value={edit @name}
      />
    </label>
    <label>
      {Field.says.label}
      // A browser only scrolls to the caret, which may leave it behind the bar.
      <textarea
        id="says"
        on.focus={Window.scroll_into_view("says")}
        aria-invalid={@refusal?.field() == :says}
        value={edit @text}
      ></textarea>
    </label>
    <p class="cost" aria-live="polite">
      if not @typed.text.is_empty() and can_stitch(@typed.text) {
        "This takes {in_words(cost(@typed.text))}."
      }
    </p>
    if @refusal is some(refusal) { <p class="refusal" role="alert">{refusal.message()}</p> }
    <footer>
      <button class="sewn inked">"Stitch it in"</button>
      <button class="sewn" type="button" on.click={close()}>"Cancel"</button>
    </footer>
  </form>
}
