// Holds the visitor's choices, and works out the speech and the trousers that they make.
import ./choices { Choices }
import ./evening { Evening }
import ./guests { Guests }
import ./speech { Ramble, Topic }
import ./trousers { Flare, RowCount, Trousers }

pub var choices = Choices {}

// Each part is read by a name of its own, so that a change to one doesn't redo what follows from
// the others.
pub live pattern = @choices.pattern
pub live ramble = @choices.ramble
pub live guests = @choices.guests

pub live unpicked = @choices.his_unpicked + @guests.unpicked()
pub live order = @guests.order()
pub live draft = speech.draft(@ramble, thanks: @guests.thanks(), order: @order)
pub live words = speech.spoken(@draft, @unpicked)
pub live topics = Topic.all.filter(topic => @words.any(word => word.topic == topic))

pub live tonight = Evening {
  rows: @pattern.rows(),
  words: @words.map(word => word.lettering.length()),
}

pub live outcome = @tonight.outcome()

pub fn tonight_in(flare: Flare) -> Evening {
  Evening { ..@tonight, rows: Trousers { ..@pattern, flare }.rows() }
}

pub fn set_choices(take chosen: Choices) { @choices = chosen }
pub fn set_flare(flare: Flare) { @choices.pattern.flare = flare }
pub fn set_row_count(row_count: RowCount) { @choices.pattern.row_count = row_count }
pub fn set_ramble(amount: Ramble) { @choices.ramble = amount }
pub fn unpick_or_restore(topic: Topic) { @choices.unpick_or_restore(topic) }

// This is for `alterations`, which keeps the rules that go with a change of guests.
pub fn edit_guests<T, E>(change: fn(edit Guests) -> T fails E) -> T { change(edit @choices.guests) }
