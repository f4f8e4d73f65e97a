// The form in which a visitor writes a paragraph.
import ./sampler
import ./thread { in_words }
import ./wording { Field, Refusal, Wording, can_stitch, cost }

pub var is_open = false

pub fn open() { @is_open = true }

fn close() {
  @is_open = false
  Window.focus("thank")
}

pub view ThankForm() {
  if @is_open { <Form/> }
}

view Form() {
  var name = ""
  var text = ""
  var refusal: Refusal? = none
  live typed = Wording(@name, @text)

  fn stitch_in() {
    sampler.add_guest(@typed) catch why {
      @refusal = why
      Window.focus(why.field().name)
      Window.scroll_into_view("thanks")
      return
    }

    close()
  }

  task come_into_sight { Window.scroll_into_view("thanks") }

  <form
    id="thanks"
    aria-label="Your paragraph"
    on.submit={stitch_in()}
    on.input={@refusal = none}
    on.keydown.escape={close()}
  >
    <label>
      {Field.who.label}
      <input
        id="who"
        autofocus
        autocomplete="off"
        aria-invalid={@refusal?.field() == :who}
        value={edit @name}
      />
    </label>
    <label>
      {Field.says.label}
      <textarea id="says" aria-invalid={@refusal?.field() == :says} value={edit @text}></textarea>
    </label>
    <p class="cost" aria-live="polite">
      if not @typed.text.is_empty() and can_stitch(@typed.text) {
        "This takes {in_words(cost(@typed.text))}."
      }
    </p>
    if @refusal is some(refusal) { <p class="refusal" role="alert">{refusal.message()}</p> }
    <footer>
      <button class="sewn inked">"Stitch it in"</button>
      <button class="sewn" type="button" on.click={close()}>"Cancel"</button>
    </footer>
  </form>
}
