// What a visitor writes, and whether he can be given it.
import unicode
import ./alphabet
import ./lettering { Lettering }
import ./thread { Length, in_words }

const longest_name = 12
const longest_word = 20

// In any knit, flares hold more than this over drainpipes.
const most_thread = 12_000

// A paragraph and its name. Only `new` can make one, so both are always tidy.
pub type Wording { pub readonly name: Text, pub readonly text: Text }

pub fn Wording.new(name: Str, text: Str) -> Wording {
  Wording { name: tidy(name), text: tidy(text) }
}

fn tidy(typed: Str) -> Text {
  unicode.words(typed.replace("’", "'").replace("‘", "'")).join(" ")
}

fn is_in_hand(character: Char) -> Bool { character == ' ' or alphabet.has(character) }

pub fn can_stitch(text: Str) -> Bool { text.chars.list().all(is_in_hand) }

// Each word is measured by itself, as it is in the speech, so that they round alike.
pub fn cost(text: Str) -> Length { text.words().list().sum(word => Lettering(word).length()) }

pub table Field | label: Str {
  who           | "Who"
  says          | "What he says"
}

pub type Refusal =
  | empty(Field)
  | unstitchable(Field, character: Text)
  | long_name
  | name_taken
  | long_word(Text)
  | too_costly(over_by: Int)

spec fn has_short_words(text: Str) -> Bool {
  every word in text.words().list() { word.char_count() <= 20 }
}

pub spec fn Wording.is_within_limits(self) -> Bool {
  @name != ""
    and @text != ""
    and can_stitch(@name)
    and can_stitch(@text)
    and @name.char_count() <= 12
    and has_short_words(@text)
    and cost(@text) <= 12_000
}

// Why he can't be given this, beside paragraphs that have the names in `taken`.
pub fn Wording.refusal(self, taken: [Text]) -> Refusal? {
  spec is_taken = any other in taken { other.equals_no_case_ascii(@name) }
  claim (result is none) == (@is_within_limits() and not is_taken)

  // It gives the first reason that applies.
  spec is_filled = @name != "" and @text != ""
  spec is_stitchable = is_filled and can_stitch(@name) and can_stitch(@text)
  spec is_well_named = is_stitchable and @name.char_count() <= 12 and not is_taken
  claim match result {
    some(:empty(:who)) => @name == ""
    some(:empty(:says)) => @name != "" and @text == ""
    some(:unstitchable(:who, _)) => is_filled and not can_stitch(@name)
    some(:unstitchable(:says, _)) => is_filled and can_stitch(@name) and not can_stitch(@text)
    some(:long_name) => is_stitchable and @name.char_count() > 12
    some(:name_taken) => is_stitchable and @name.char_count() <= 12 and is_taken
    some(:long_word(_)) => is_well_named and not has_short_words(@text)
    some(:too_costly(_)) => is_well_named and has_short_words(@text) and cost(@text) > 12_000
    none => true
  }

  if @name.is_empty() { return :empty(:who) }
  if @text.is_empty() { return :empty(:says) }
  if not can_stitch(@name) { return :unstitchable(:who, first_stranger(@name)) }
  if not can_stitch(@text) { return :unstitchable(:says, first_stranger(@text)) }
  if @name.char_count() > longest_name { return :long_name }

  // He has no accented capitals, so only ASCII letters have two cases here.
  if taken.any(other => other.equals_no_case_ascii(@name)) { return :name_taken }
  if @text.words().list().first_where(word => word.char_count() > longest_word) is some(word) {
    return :long_word(word)
  }

  if cost(@text) > most_thread { return :too_costly(cost(@text) - most_thread) }
  none
}

// What looks like one character, such as a flag, may be several.
fn first_stranger(text: Str) -> Text {
  (_, rest) = unicode.split_prefix_where(text, is_in_hand)
  unicode.first_graphemes(rest, 1)
}

pub fn Refusal.field(self) -> Field {
  match self {
    :empty(field) | :unstitchable(field, _) => field
    :long_name | :name_taken => :who
    :long_word(_) | :too_costly(_) => :says
  }
}

pub fn Refusal.message(self) -> Text {
  match self {
    :empty(field) => "“{field.label}” is empty."
    :unstitchable(field, character) => "He can't stitch {quoted(character)}, in “{field.label}”."
    :long_name => "The name is over {longest_name} characters."
    :name_taken => "Another paragraph already has that name."
    :long_word(word) => {
      start = unicode.first_graphemes(word, longest_word)
      "The word “{start}…” is over {longest_word} characters."
    }
    :too_costly(over_by) =>
      "That takes {in_words(over_by)} over {most_thread / 1000} m, so flares might not buy it."
  }
}

// A character that doesn't show by itself is given with its code.
fn quoted(character: Str) -> Text {
  first = character.chars.list()[0]
  is_plain_to_see = unicode.is_printable(first)
    and not unicode.is_default_ignorable(first)
    and unicode.mark_category(first) is none
  if is_plain_to_see { return "“{character}”" }
  "the separate mark “{character}” (U+{Int(first).hex(4).upper_ascii()})"
}
