// The label that says whether the thread will last.
import ./advice { open_moves, suggest }
import ./sampler
import ./thread { in_words }
import ./trousers { Remnant, remnant }

// A guest's word can be far wider than any of his own, and the label mustn't grow.
const widest_at_full_size = 175.0

pub view Verdict() {
  <div class="verdict" class.happy={sampler.outcome is :finishes(_)} role="status">
    match sampler.outcome {
      :finishes(spare) => {
        <strong>{good_news(remnant(spare))}</strong>
        <p>
          "He thanks his mother in full, "
          if spare == 0 {
            "with the last of her wool."
          } else {
            "and is still wearing {in_words(spare)} of her wool."
          }
        </p>
      }
      :gives_out(knot, short_by) => {
        word = sampler.words[knot.piece]
        <strong class.long={word.lettering.width > widest_at_full_size}>
          "The thread gives out at “{word.bare()}”, {in_words(short_by)} short."
        </strong>
        <p>
          if word.topic == :mother { "So near. " } else { "He never gets to her. " }
          {suggest(open_moves(sampler.pattern, sampler.ramble, sampler.topics))}
        </p>
      }
    }
  </div>
}

table good_news(left: Remnant) -> Str {
  :nothing => "The thread lasts, to the very last stitch."
  :scrap   => "The thread lasts, with a scrap to spare."
  :plenty  => "The thread lasts, with plenty to spare."
}
