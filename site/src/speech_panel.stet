// The speech, pencilled on the cloth and stitched over as he says it.
import ./cloth
import ./mother { Mother, hoop_radius }
import ./needlework { EndKnot, Thread }
import ./paragraph_buttons { ParagraphButtons }
import ./playback
import ./sampler
import ./speech { Word }
import ./thread { Length, Place }

pub view SpeechPanel() {
  <section class="speech" aria-label="The speech">
    <svg
      viewBox="0 0 {cloth.panel.width} {cloth.lines.height}"
      role="img"
      aria-label={sampler.words.map(word => word.text).join(" ")}
    >
      for i, word in sampler.words {
        <StitchedWord word={word} laid={playback.scene.laid[i]}/>
      }
      if sampler.outcome is :gives_out(knot, _) { <LastWord knot={knot}/> }
      for word in sampler.draft {
        if not sampler.unpicked.has(word.topic) { continue }
        <path class="unpicked" d={word.lettering.path()} transform={placement(word)}/>
      }
      <Portrait/>
    </svg>
    <ParagraphButtons/>
  </section>
}

fn placement(word: Word) -> Text { "translate({cloth.lines.starts[word.number].svg()})" }

view StitchedWord(word: Word, laid: Length) {
  live is_done = laid == word.lettering.length()

  <g class="word" class.done={@is_done} data-word={word.text} transform={placement(word)}>
    if not @is_done { <path class="pencil" d={word.lettering.path()}/> }
    if laid > 0 { <Thread class="wool" d={word.lettering.path_to(laid)}/> }
  </g>
}

// The word where the thread gives out is underlined, and has the knot at the very spot.
view LastWord(knot: Place) {
  word = sampler.words[knot.piece]

  <path class="underline" d="M0 8H{word.lettering.width}" transform={placement(word)}/>
  <EndKnot at={cloth.point_in_speech(knot)}/>
}

// She takes the place in the margin where the other paragraphs have their scissors.
view Portrait() {
  radius = min(hoop_radius, (cloth.panel.width - cloth.panel.line_end) / 2.0)
  x = cloth.panel.width - radius

  <g transform="translate({x} {cloth.first_baseline(:mother) + 8.0}) scale({radius / hoop_radius})">
    <Mother is_thanked={playback.scene.needle is none}/>
  </g>
}
