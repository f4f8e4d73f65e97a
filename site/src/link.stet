// Writes the visitor's choices as the end of an address, and reads them back. They go after the #,
// which no host sees, since the longest speech is more than one would take in a query.
//
//   #v=1&legs=2&rows=32&ramble=7&unpicked=agent&who=Al&says=Hi.&unpicked=Al&check=…
//   #v=2&legs=2&rows=32&ramble=7&who=Al&says=Hi.&after=agent&check=…
import crc
import url { Param }
import ./choices { Choices }
import ./guests { Guests, last_place }
import ./speech { Ramble, his_topics }
import ./trousers { Flare, RowCount, Trousers }
import ./wording { Wording }

const common_names: List<Text> = ["v", "legs", "rows", "ramble", "who", "says", "unpicked", "check"]

// A version writes and reads only the parameters that it has names for. Version 2 adds `after`,
// which says which of his paragraphs each guest follows.
table Version | number: Str | names: List<Text> {
  unplaced    | "1"         | common_names
  placed      | "2"         | common_names + ["after"]
}

fn Version.keep_own(self, params: [Param]) -> List<Param> {
  params.filter(it => @names.has(it.name))
}

fn version_for(guests: Guests) -> Version {
  if guests.list.all(guest => guest.place == last_place) { :unplaced } else { :placed }
}

fn version_in(params: [Param]) -> Version {
  if params.has(param("v", Version.placed.number)) { :placed } else { :unplaced }
}

fn param(name: Str, value: Str) -> Param { Param { name, value } }

// What follows the page's path in a link to these choices.
pub fn ending_for(choices: Choices) -> Text {
  if choices == Choices {} { "" } else { "#{url.build_query(sealed(describe(choices)))}" }
}

fn describe(choices: Choices) -> List<Param> {
  version = version_for(choices.guests)

  // The first name is one letter long, so that a link is known for ours wherever it's been cut.
  var params: List<Param> = [
    param("v", version.number),
    param("legs", "{choices.pattern.flare}"),
    param("rows", "{choices.pattern.row_count}"),
    param("ramble", "{choices.ramble}"),
  ]
  for topic in his_topics {
    if choices.his_unpicked.has(topic) { params.push(param("unpicked", topic.name)) }
  }

  for guest in choices.guests.list {
    params.push(param("who", guest.wording.name))
    params.push(param("says", guest.wording.text))
    params.push(param("after", guest.follows().name))
    if guest.is_unpicked { params.push(param("unpicked", guest.wording.name)) }
  }

  version.keep_own(params)
}

// Without a checksum, a link that was cut short or mistyped could still be a speech, but another
// one.
fn sealed(params: [Param]) -> List<Param> {
  params + [param("check", crc.crc32(0, url.build_query(params)).hex(8))]
}

// The choices that an address holds, or none if it's damaged or the page would refuse any of them.
pub fn choices_in(address: Str) -> Choices? {
  fragment = address.cut('#').1 else ""
  params = own_params(fragment)
  if params.is_empty() {
    return if is_escaped(fragment) { none } else { Choices {} }
  }

  choices = try read_choices(params)

  // This tests the checksum, and that nothing in the link was passed over.
  if sealed(describe(choices)) == params { choices } else { none }
}

fn own_params(fragment: Str) -> List<Param> {
  params = url.parse_query(as_query(fragment))
  version_in(params).keep_own(params)
}

// Whoever adds a parameter to the end may begin with a ?, and the page's own are all escaped.
fn as_query(text: Str) -> Text { text.replace("?", "&") }

fn values(params: [Param], name: Str) -> List<Text> {
  params.filter(it => it.name == name).map(it => it.value)
}

fn number(params: [Param], name: Str) -> Int? { (try values(params, name).first()).to_int() }

fn read_choices(params: [Param]) -> Choices? {
  unpicked = values(params, "unpicked")
  Choices {
    pattern: Trousers {
      flare: try Flare.of(try number(params, "legs")),
      row_count: try RowCount.of(try number(params, "rows")),
    },
    ramble: try Ramble.of(try number(params, "ramble")),
    his_unpicked: his_topics.filter(topic => topic.can_unpick and unpicked.has(topic.name)),
    guests: try read_guests(params, unpicked),
  }
}

// Adds, unpicks and moves each guest as a visitor would, so that a link is held to the same rules.
fn read_guests(params: [Param], unpicked: [Text]) -> Guests? {
  (thanks, places) = (values(params, "says"), values(params, "after"))
  var guests = Guests()
  for seat, name in values(params, "who") {
    if guests.is_full() { return none }
    guests.add(Wording(name, try thanks.get(seat))) catch _ { return none }
    if unpicked.has(name) { guests.unpick_or_restore(seat) }
    if places.get(seat) is some(paragraph) { guests = try moved_to_follow(guests, seat, paragraph) }
  }

  guests
}

// Presses Earlier until a guest follows the paragraph of this name, or gives none if they can't.
fn moved_to_follow(take guests: Guests, seat: Size, paragraph: Str) -> Guests? {
  var at = seat
  while guests.list[at].follows().name != paragraph {
    if not guests.can_move(at, :earlier) { return none }
    at = guests.move(at, :earlier)
  }

  guests
}

// Escaped, "v=1" is "v%3D1", and escaped again it's "v%253D1". A link that's cut before the D, or
// in the middle of a 25, has no = to be known by, and unescapes to one of these.
const stubs: List<Text> = ["v", "v%", "v%2", "v%3"]

// Whether this was one of our links until a program that passed it on escaped its =, as in
// "v%3D1%26legs%3D2". Then it has no parameter of ours, but does once its names are unescaped.
fn is_escaped(fragment: Str) -> Bool {
  params = url.parse_query(as_query(unescaped(without_values(fragment))))
  params.any(it => stubs.has(it.name) or (common_names.has(it.name) and it.value != ""))
}

// A value that still has its = is someone else's, whatever it holds, as in "next=%2Fwatch%3Fv%3D1".
fn without_values(fragment: Str) -> Text {
  as_query(fragment).split('&').list().map(pair => pair.cut('=').0).join("&")
}

// Undoes any number of rounds of escaping. Each after the first has only put 25 after every %.
fn unescaped(text: Str) -> Text {
  pieces = text.split('%').list()
  var plain = Text(pieces[0])
  for piece in pieces[1..] {
    var rest = piece
    while rest.strip_prefix("25") is some(shorter) { rest = shorter }
    escape = "%{rest}"
    plain.add(escape.percent_decode() else escape)
  }

  plain
}
