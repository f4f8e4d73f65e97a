import ./lettering { hand }
import ./samples { ann, every_placing, gran, moved, nearly_12_m, seated, tom }
import ./speech { Topic }

const sample = Choices {
  pattern: Trousers { flare: 4, row_count: 35 },
  ramble: 3,
  his_unpicked: [:agent],
  guests: seated([Wording("Zoë", "Who's she?")]),
}

// Links that people have sent have to go on opening. Python's zlib gave this checksum.
const sample_link =
  "#v=1&legs=4&rows=35&ramble=3&unpicked=agent" + "&who=Zo%C3%AB&says=Who%27s+she%3F&check=9e34956d"

test "a link spells out the choices, and the opening ones need none" {
  expect ending_for(sample) == sample_link and choices_in("/{sample_link}") == sample
  expect ending_for(Choices {}) == "" and choices_in("/") == Choices {}
}

test "other parameters are ignored, wherever they are" {
  expect choices_in(each("/?utm_source=x", "/#top", "/#", "/?rows=99")) == Choices {}
  expect choices_in("/?utm_source=x{sample_link}") == sample
  expect choices_in("/{sample_link}&utm_source=x") == sample
  expect choices_in("/{sample_link}?utm_source=%") == sample
}

test "a link that's cut anywhere, or has any character lost or changed, is refused" {
  whole = each(sample_link, placed_link)
  for at in 1..whole.size {
    expect at == 1 or choices_in(whole[..at]) is none
    for wrong in ["", "x", "9", "&", "%", "🙂"] {
      damaged = whole[..at] + wrong + whole[at + 1..]
      expect damaged == whole or choices_in(damaged) is none
    }
  }
}

test is_escaped {
  "v%3D1%26legs%3D2"       => true
  "v%253D1%2526legs%253D2" => true
  "utm%3Dx%3Flegs%3D2"     => true
  "v%25253"                => true
  "v%2"                    => true
  "v%4"                    => false
  "who%3D"                 => false
  "after%3Dagent"          => false
  "next=%2Fwatch%3Fv%3D1"  => false
  ""                       => false
}

// What a program that passes a link on may do to it. It always escapes =.
data Escaping { also_percent: Bool, also_ampersand: Bool, also_plus: Bool, is_lower_case: Bool }

fn escaped(text: Str, how: Escaping) -> Text {
  var result = Text(text)
  for (is_escaped, sign, code) in [
    (how.also_percent, "%", "%25"),
    (how.also_ampersand, "&", "%26"),
    (how.also_plus, "+", "%2B"),
    (true, "=", if how.is_lower_case { "%3d" } else { "%3D" }),
  ] {
    if is_escaped { result = result.replace(sign, code) }
  }

  result
}

type Escapings = List<Escaping> where 1 <= it.size <= 5

test "however a link is escaped, it's refused, whole or cut anywhere" (rounds: Escapings) {
  for link in [sample_link, placed_link] {
    var whole = Text(link), after_a_stranger = link.replace("#", "#utm_source=x&")
    for how in rounds {
      whole = escaped(whole, how)
      after_a_stranger = escaped(after_a_stranger, how)
    }

    for end in 2..=whole.size { expect choices_in(whole[..end]) is none }
    expect choices_in(after_a_stranger) is none
    expect choices_in(whole + "&utm_source=x") is none
  }
}

test "an ending that was never ours isn't refused, however it's escaped" (rounds: Escapings) {
  for stranger in [
    "#top", "#utm_source=x&video=1", "#v2=1", "#v%20x", "#v%C3%A9lo", "#who%3F", "#5%",
  ] {
    var ending = Text(stranger)
    for how in rounds { ending = escaped(ending, how) }
    expect choices_in(ending) == Choices {}
  }
}

test "nor is one of our names inside another parameter, or an escaped one beside a whole link" {
  expect choices_in("/#next=%2Fwatch%3Fv%3D1") == Choices {}
  expect choices_in("/{sample_link}&v%3D1") == sample
}

// Edits a link, and gives it the right checksum again.
pub fn forged(address: Str, from: Str, to: Str) -> Text {
  fragment = address.replace(from, to).cut('#').1 else panic("that isn't a link")
  params = own_params(fragment).filter(it => it.name != "check")
  "/#{url.build_query(sealed(params))}"
}

test "even with the right checksum, a link is refused for whatever the page would refuse" {
  expect choices_in(forged(sample_link, "rows=35", "rows=45"))?.pattern.row_count == 45
  expect choices_in(forged(sample_link, "&check", "&who=B&says=b&who=C&says=c&check")) is not none
  for (from, to) in [
    ("v=1", "v=2"), ("legs=4", "legs=11"), ("legs=4", "legs=-1"), ("rows=35", "rows=46"),
    ("rows=35", "rows=23"), ("rows=35", "rows=35&rows=36"), ("rows=35", ""),
    ("ramble=3", "ramble=11"), ("agent", "mother"), ("agent", "greeting"), ("agent", "Tom"),
    ("agent", "first_guest"),
  ] {
    expect choices_in(forged(sample_link, from, to)) is none
  }

  additions: List<Text> = [
    "who=B",
    "says=b",
    "who=+&says=b",
    "who=B&says=",
    "who=B&says=🙂",
    "who=B&says=%FF",
    "who=Great-Aunt+Jo&says=b",
    "who=Mother&says=b",
    "who=zoë&says=b",
    "who=B&says={"M".repeat(21)}",
    "who=B&says={nearly_12_m}+i.",
    "who=B&says=b&who=C&says=c&who=D&says=d",
  ]
  for more in additions {
    expect choices_in(forged(sample_link, "&check", "&{more}&check")) is none
  }
}

const placed_link = "#v=2&legs=2&rows=32&ramble=7"
  + "&who=Al&says=Hi.&after=agent&who=Bo&says=Ho.&after=cat&check=0114b18c"

test "a link says where each guest is, once one of them is ahead of the cat" {
  guests = moved(seated([Wording("Al", "Hi."), Wording("Bo", "Ho.")]), 0, :earlier, 3)
  expect ending_for(Choices { guests }) == placed_link
  expect choices_in(placed_link) == Choices { guests }
}

test "every placing of three guests is read back from its link" {
  var three = seated([ann, tom, gran])
  three.unpick_or_restore(each(0..3))
  for guests in every_placing(three) {
    expect choices_in(ending_for(Choices { guests })) == Choices { guests }
  }
}

test "a link is refused if a place is missing, spare, out of turn or no place for a guest" {
  expect choices_in(forged(placed_link, "after=cat", "after=agent")) is not none
  for (from, to) in [
    ("&after=cat", ""), ("after=cat", "after=cat&after=cat"), ("after=cat", "after=committee"),
    ("after=cat", "after=mother"), ("after=cat", "after=first_guest"), ("after=cat", "after=Al"),
    ("after=cat", "after="), ("after=agent", "after=cat"),
  ] {
    expect choices_in(forged(placed_link, from, to)) is none
  }
}

test "an address from before guests could move still ignores a parameter called “after”" {
  expect choices_in("/{sample_link}&after=agent") == sample
  expect choices_in("/#after=agent") == Choices {}
}

// About one character in seven is a space.
fn spelled(picks: [u8]) -> Text {
  letters = hand.chars.list()
  picks
    .map(pick => if pick % 7 == 6 { " " } else { "{letters[Int(pick) % letters.size]}" })
    .join("")
}

type Name = List<u8> where 1 <= it.size <= 12

test "any choices that the page allows are read back from their link" (
  pattern: Trousers,
  ramble: Ramble,
  unpicked: List<Topic>,
  tries: List<(Name, List<u8>, Bool)>,
) {
  var guests = Guests()
  for (name, text, is_unpicked) in tries {
    if guests.is_full() { break }
    guests.add(Wording(spelled(name), spelled(text))) catch _ { continue }
    if is_unpicked { guests.unpick_or_restore(guests.list.size - 1) }
  }

  his_unpicked = his_topics.filter(topic => topic.can_unpick and unpicked.has(topic))
  choices = Choices { pattern, ramble, his_unpicked, guests }
  expect choices_in(ending_for(choices)) == choices
}

test "so are every letter of his hand, and the most words that a paragraph can have" {
  letters = hand.chars.list().map(letter => "{letter}").join(" ")
  choices = Choices { guests: seated([Wording("?", letters), Wording("check", ". ".repeat(3000))]) }
  expect choices_in(ending_for(choices)) == choices
}
