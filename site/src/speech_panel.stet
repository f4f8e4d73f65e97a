// The speech, pencilled on the cloth and stitched over as he says it.
import ./needlework { EndKnot, Thread }
import ./sampler
import ./speech { Word }
import ./thread { Length, Place }

pub view SpeechPanel() {
  <section class="speech" aria-label="The speech">
    <svg
      viewBox="0 0 {sampler.panel.width} {sampler.lines.height}"
      role="img"
      aria-label={sampler.words.map(word => word.text).join(" ")}
    >
      for i, word in sampler.words { <StitchedWord word={word} laid={sampler.scene.laid[i]}/> }
      if sampler.outcome is :gives_out(knot, _) { <LastWord knot={knot}/> }
    </svg>
  </section>
}

fn placement(word: Word) -> Text { "translate({sampler.lines.starts[word.number].svg()})" }

view StitchedWord(word: Word, laid: Length) {
  live is_done = laid == word.lettering.length()

  <g class="word" class.done={@is_done} data-word={word.text} transform={placement(word)}>
    if not @is_done { <path class="pencil" d={word.lettering.path()}/> }
    if laid > 0 { <Thread class="wool" d={word.lettering.path_to(laid)}/> }
  </g>
}

// The word where the thread gives out is underlined, and has the knot at the very spot.
view LastWord(knot: Place) {
  word = sampler.words[knot.piece]

  <path class="underline" d="M0 8H{word.lettering.width}" transform={placement(word)}/>
  <EndKnot at={sampler.point_in_speech(knot)}/>
}
