import ./samples { ann, ann_briefly, gran, nearly_12_m, tom }

test tidy {
  "  Zoë   O’Neill-Díaz, for 25 years!  " => "Zoë O'Neill-Díaz, for 25 years!"
  "\u{a0}‘Tis\t\r\n\u{2003}so\n"          => "'Tis so"
  " \n "                                  => ""
  "e\u{308} “a\u{200b}b”"                 => "e\u{308} “a\u{200b}b”"
}

test "a paragraph costs what its words do" {
  expect [ann_briefly, ann, tom, gran].map(it => cost(it.text)) == [3098, 5455, 5560, 6561]
  expect cost("M".repeat(20)) == 4820
  expect ["", " i", " i."].map(end => cost(nearly_12_m + end)) == [11_927, 12_000, 12_004]
  expect cost("Zoë") > cost("Zoe")
}

fn answer(name: Str, text: Str) -> Text {
  Wording(name, text).refusal(["mother", "Zoë", "Great-Aunt Jo"])?.message() else "taken"
}

// Where it can, each case breaks the later rules too.
test answer {
  "  ", "  "                      => "“Who” is empty."
  "&", "  "                       => "“What he says” is empty."
  "Great-Aunt Jo 🙂", "&"         => "He can't stitch “🙂”, in “Who”."
  "Great-Aunt Jo", "Tom & Ann 🙂" => "He can't stitch “&”, in “What he says”."
  "ZOË", "Hi."                    => "He can't stitch “Ë”, in “Who”."
  "Al", "Hi 🇫🇷🙂"                 => "He can't stitch “🇫🇷”, in “What he says”."
  "Zoe\u{308}", "Hi."             => "He can't stitch the separate mark “\u{308}” (U+0308), in “Who”."
  "A\u{200b}l", "Hi."             => "He can't stitch the separate mark “\u{200b}” (U+200B), in “Who”."
  "Great-Aunt Jo", "M".repeat(99) => "The name is over 12 characters."
  " MOTHER ", "M".repeat(99)      => "Another paragraph already has that name."
  "zOë", "Hi."                    => "Another paragraph already has that name."
  "Al", "M".repeat(21)            => "The word “{"M".repeat(20)}…” is over 20 characters."
  "Al", "M".repeat(99)            => "The word “{"M".repeat(20)}…” is over 20 characters."
  "Al", "{nearly_12_m} i."        => "That takes 4 mm over 12 m, so flares might not buy it."
  "Al", "{nearly_12_m} i"         => "taken"
  "é".repeat(12), "é".repeat(20)  => "taken"
  " Uncle   Walter ", "."         => "taken"
}

test "tidying changes only white space and apostrophes, and any text gets an answer" (typed: Text) {
  tidied = tidy(typed)
  kept = typed.chars.list().filter(c => not unicode.trim("{c}").is_empty())
  expect tidied.chars.list().filter(c => c != ' ')
    == kept.map(c => if c is '’' | '‘' { '\'' } else { c })
  expect tidy(tidied) == tidied and not tidied.contains("  ")
  expect answer("Al", typed) != "" and answer(typed, "Hi.") != ""
}
