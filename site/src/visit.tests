// A plain model of a visit, which takes each step together with the page. It shares the draft, the
// cost of a word and the length of a row with the page, since scale.tests measures those, and works
// out all the rest for itself.
import test_tabs { BrowserTab, open_tab }
import ./controls { evening_slider, paste_in, thank, wait_for_other_guests_buttons }
import ./lettering { Lettering }
import ./samples
import ./speech { Ramble, Topic, Word, draft }
import ./trousers { Flare, RowCount, Trousers }
import ./wording { Wording }

const drafts = List.filled_by(speech.most_ramble + 1, ramble => draft(ramble))

const paragraph_costs = drafts.map(words => {
  Topic.all.map(topic => {
    (topic, words.filter(word => word.topic == topic).sum(word => word.lettering.length()))
  })
})

pub type Notch = Int where 0 <= it <= 400
pub type Unpickable = Topic where it is :committee | :agent | :rivals | :teacher | :cat

pub type Step =
  | widen(Flare)
  | knit(RowCount)
  | ramble(Ramble)
  | snip(Unpickable)
  | drag(Notch)
  | thank(Sample)
  | alter(Seat, Alteration)

pub type Seat = Int where 0 <= it < 3
pub type Alteration = reword(Sample) | remove | snip | earlier | later
pub type Sample = ann | ann_briefly | wife | zoe | dot

table written(sample: Sample) -> Wording {
  :ann         => samples.ann
  :ann_briefly => samples.ann_briefly
  :wife        => Wording("Wife", samples.nearly_12_m)
  :zoe         => Wording("Zoë", "Zoë O'Neill-Díaz, for 25 years!")
  :dot         => Wording("Dot", ".")
}

// One of the visitor's paragraphs.
pub data Thanks { name: Text, words: List<Text>, cost: Int, is_unpicked: Bool = false }

pub fn Thanks.new(wording: Wording) -> Thanks {
  words = wording.text.split(' ').list().map(word => Text(word))
  Thanks { name: wording.name, words, cost: words.sum(word => Lettering(word).length()) }
}

// `order` has every paragraph's name, and `guests` are in that order too. `place` is how far the
// evening has been dragged, or none if that's to its end.
pub data Visit {
  flare: Flare = 2,
  row_count: RowCount = 32,
  ramble: Ramble = 7,
  unpicked: List<Topic> = [],
  guests: List<Thanks> = [],
  order: List<Text> = ["greeting", "committee", "agent", "rivals", "teacher", "cat", "mother"],
  place: Int? = 0,
}

// Takes a step both on the page and in the model.
pub fn Visit.take_step(edit self, tab: BrowserTab, step: Step) {
  match step {
    :widen(flare) => {
      tab.type("Width of the legs", "{flare}")
      @flare = flare
    }
    :knit(row_count) => {
      tab.type("Fineness of the knit", "{row_count}")
      @row_count = row_count
    }
    :ramble(amount) => {
      tab.type("How much he rambles", "{amount}")
      @ramble = amount
    }
    :snip(topic) if @unpicked.has(topic) => {
      tab.click("Restore the {topic.name}")
      @unpicked.retain(other => other != topic)
    }
    :snip(topic) => {
      tab.click("Unpick the {topic.name}")
      @unpicked.push(topic)
    }
    :drag(notch) => {
      tab.type(evening_slider, "{notch}")
      if notch == @notch() { return }
      @place = if notch == 400 { none } else { notch * @length() / 400 }
    }
    :thank(_) if @guests.size == 3 => { expect tab.is_disabled("Thank someone") }
    :thank(sample) => {
      thank(tab, written(sample))
      if @has_guest(written(sample).name) { return tab.click("Cancel") }
      order = @order[..@order.size - 1] + [written(sample).name, "mother"]
      @set_guests(@guests + [Thanks(written(sample))], order)
    }
    :alter(seat, how) => if not @guests.is_empty() { @alter(tab, seat % @guests.size, how) }
  }
}

// The thread used so far stays the same, unless the speech is now shorter or he was at its end.
fn Visit.set_guests(edit self, guests: [Thanks], take order: List<Text>) {
  used = @said()
  @guests = order.flat_map(name => guests.filter(guest => guest.name == name))
  @order = order
  if @place is not none { @place = min(used, @length()) }
}

fn Visit.has_guest(self, name: Str) -> Bool { @guests.any(guest => guest.name == name) }

fn Visit.alter(edit self, tab: BrowserTab, seat: Int, how: Alteration) {
  wait_for_other_guests_buttons()
  Thanks { name, is_unpicked, .. } = @guests[seat]
  match how {
    :reword(sample) => {
      afresh = written(sample)
      tab.click("Reword {name}")
      for field in ["Who", "What he says"] { tab.type(field, "") }
      paste_in(tab, afresh)
      if afresh.name != name and @has_guest(afresh.name) { return tab.click("Cancel") }
      reworded = Thanks { ..Thanks(afresh), is_unpicked }
      order = @order.map(other => if other == name { afresh.name } else { other })
      @set_guests(@guests[..seat] + [reworded] + @guests[seat + 1..], order)
    }
    :remove => {
      tab.click("Remove {name}")
      @set_guests(@guests[..seat] + @guests[seat + 1..], @order.filter(other => other != name))
    }
    :earlier => @swap(tab, "Move {name} earlier", name, -1)
    :later => @swap(tab, "Move {name} later", name, 1)
    :snip => {
      tab.click(if is_unpicked { "Restore {name}" } else { "Unpick {name}" })
      @guests[seat].is_unpicked = not is_unpicked
    }
  }
}

fn Visit.swap(edit self, tab: BrowserTab, button: Str, name: Str, offset: Int) {
  at = @order.find(name) else panic("they aren't in the speech")
  is_stuck = @order[at + offset] is "greeting" | "mother"
  expect tab.is_disabled(button) == is_stuck
  if is_stuck { return }
  tab.click(button)
  var order = @order
  order.swap(at, at + offset)
  @set_guests(@guests, order)
}

pub fn open_after(steps: [Step]) -> BrowserTab {
  tab = open_tab("/")
  var visit = Visit {}
  for step in steps { visit.take_step(tab, step) }
  tab
}

pub fn Visit.words(self) -> List<Word> {
  his = drafts[@ramble].filter(word => not @unpicked.has(word.topic))
  var words = List<Word>()
  for name in @order {
    words += his.filter(word => word.topic.name == name)
    seat = @guests.find_where(guest => guest.name == name) else continue
    guest = @guests[seat]
    if guest.is_unpicked { continue }
    topic = [Topic.first_guest, :second_guest, :third_guest][seat]
    words += guest.words.map(text => Word { number: 0, topic, text, lettering: Lettering(text) })
  }

  words
}

pub fn Visit.costs(self) -> List<Int> { @words().map(word => Int(word.lettering.length())) }

pub fn Visit.rows(self) -> List<Int> {
  Trousers { flare: @flare, row_count: @row_count }.rows().map(row => Int(row))
}

pub fn Visit.length(self) -> Int { min(@rows().sum(), @costs().sum()) }
pub fn Visit.said(self) -> Int { min(@place else @length(), @length()) }

pub fn Visit.shortfall(self) -> Int {
  kept = paragraph_costs[@ramble].filter(paragraph => not @unpicked.has(paragraph.0))
  thanks = @guests.sum(guest => if guest.is_unpicked { 0 } else { guest.cost })
  kept.sum(paragraph => paragraph.1) + thanks - @rows().sum()
}

// Tries every way of making each move, and suggests those where some way leaves him less short.
pub fn Visit.advice(self) -> Text {
  wider = List.filled_by(10 - @flare, i => Visit { ..self, flare: 10 - i })
  finer = List.filled_by(45 - @row_count, i => Visit { ..self, row_count: 45 - i })
  briefer = List.filled_by(@ramble, ramble => Visit { ..self, ramble })
  snipped = Topic.all[1..6].map(topic => Visit { ..self, unpicked: @unpicked + [topic] })
    + @guests.map(guest => Visit { ..self, guests: @guests.filter(other => other != guest) })
  moves = [
    ("Widen the legs", wider),
    ("Knit them finer", finer),
    ("Ramble less", briefer),
    ("Unpick someone", snipped),
  ]
  helpful = moves.filter(move => move.1.any(after => after.shortfall() < @shortfall()))
  match helpful.map(move => move.0) {
    [a, b] => a + " or {b}.".lower_ascii()
    [a, b, c] => a + ", {b} or {c}.".lower_ascii()
    [a, b, c, d] => a + ", {b}, {c} or {d}.".lower_ascii()
    else => panic("he's never short with fewer than two moves left")
  }
}

// The slider's thumb is on the nearest notch, but keeps off the ends while the evening is under
// way.
pub fn Visit.notch(self) -> Int {
  (said, length) = (@said(), @length())
  match (800 * said + length) / (2 * length) {
    0 if said > 0 => 1
    400 if said < length => 399
    nearest => nearest
  }
}

// How many of the pieces `thread` millimetres complete, and how much goes into the next.
pub fn count_off(pieces: [Int], thread: Int) -> (Int, Int) {
  var whole = 0
  while whole < pieces.size and pieces[..whole + 1].sum() <= thread { whole += 1 }
  (whole, thread - pieces[..whole].sum())
}
