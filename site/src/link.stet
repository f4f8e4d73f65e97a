// Writes the visitor's choices as the end of an address, and reads them back. They go after the #,
// which no host sees, since the longest speech is more than one would take in a query.
import crc
import url { Param }
import ./choices { Choices }
import ./guests { Guests, last_place }
import ./speech { Ramble, his_topics }
import ./trousers { Flare, RowCount, Trousers }
import ./wording { Wording }

const own_names: List<Text> = ["v", "legs", "rows", "ramble", "who", "says", "unpicked", "check"]

// What follows the page's path in a link to these choices.
pub fn ending_for(choices: Choices) -> Text {
  if choices == Choices {} { "" } else { "#{url.build_query(sealed(describe(choices)))}" }
}

fn param(name: Str, value: Str) -> Param { Param { name, value } }

fn describe(choices: Choices) -> List<Param> {
  // Only version 2 says where the guests are, and a speech that doesn't need it keeps its old link.
  has_places = choices.guests.list.any(guest => guest.place != last_place)

  // The first name is one letter long, so that a link is known for ours wherever it's been cut.
  var params: List<Param> = [
    param("v", if has_places { "2" } else { "1" }),
    param("legs", "{choices.pattern.flare}"),
    param("rows", "{choices.pattern.row_count}"),
    param("ramble", "{choices.ramble}"),
  ]
  for topic in his_topics {
    if choices.his_unpicked.has(topic) { params.push(param("unpicked", topic.name)) }
  }

  for guest in choices.guests.list {
    params += [param("who", guest.wording.name), param("says", guest.wording.text)]
    if has_places { params.push(param("after", guest.follows().name)) }
    if guest.is_unpicked { params.push(param("unpicked", guest.wording.name)) }
  }

  params
}

// Without a checksum, a link that was cut short or mistyped could still be a speech, but another
// one.
fn sealed(params: [Param]) -> List<Param> {
  params + [param("check", crc.crc32(0, url.build_query(params)).hex(8))]
}

// The choices that an address holds, or none if it's damaged or the page would refuse any of them.
pub fn choices_in(address: Str) -> Choices? {
  params = own_params(address)
  if params.is_empty() {
    return if is_escaped(address) { none } else { Choices {} }
  }

  choices = try choose(params)

  // This tests the checksum, and that nothing in the link was passed over.
  if sealed(describe(choices)) == params { choices } else { none }
}

// Whoever adds a parameter to the end may begin with a ?, and the page's own are all escaped.
fn params_in(text: Str) -> List<Param> { url.parse_query(text.replace("?", "&")) }

fn own_params(address: Str) -> List<Param> {
  params = params_in(address.cut('#').1 else return [])
  has_places = params.has(param("v", "2"))
  params.filter(it => own_names.has(it.name) or (has_places and it.name == "after"))
}

// A link whose = have been escaped reads as names with no values, which have ours inside them. It
// may have been cut in the middle of its first escape.
fn is_escaped(address: Str) -> Bool {
  fragment = address.cut('#').1 else return false
  params_in(escaped_just_once(fragment))
    .flat_map(it => params_in(it.name))
    .any(it => it.name is "v" | "v%" | "v%2" | "v%3" or (own_names.has(it.name) and it.value != ""))
}

// Each further escaping has only put 25 after a %.
fn escaped_just_once(text: Str) -> Text {
  var once = ""
  for i, piece in text.split('%').list() {
    var rest = piece
    if i > 0 {
      once.push('%')
      while rest.strip_prefix("25") is some(shorter) { rest = shorter }
    }

    once.add(rest)
  }

  once
}

fn values(params: [Param], name: Str) -> List<Text> {
  params.filter(it => it.name == name).map(it => it.value)
}

fn number(params: [Param], name: Str) -> Int? { (try values(params, name).first()).to_int() }

// Makes each choice as a visitor would, so that a link is held to the same rules as the form.
fn choose(params: [Param]) -> Choices? {
  (thanks, unpicked) = (values(params, "says"), values(params, "unpicked"))
  var guests = Guests()
  for seat, name in values(params, "who") {
    if guests.is_full() { return none }
    guests.add(Wording(name, try thanks.get(seat))) catch _ { return none }
    if unpicked.has(name) { guests.unpick_or_restore(seat) }
    place = values(params, "after").get(seat) else continue
    var at = seat
    while guests.list[at].follows().name != place {
      if not guests.can_move(at, :earlier) { return none }
      at = guests.move(at, :earlier)
    }
  }

  Choices {
    pattern: Trousers {
      flare: try Flare.of(try number(params, "legs")),
      row_count: try RowCount.of(try number(params, "rows")),
    },
    ramble: try Ramble.of(try number(params, "ramble")),
    his_unpicked: his_topics.filter(topic => topic.can_unpick and unpicked.has(topic.name)),
    guests,
  }
}
