// What the visitor has chosen, and all that follows from it.
import ./bearing
import ./choices { Choices }
import ./evening { Evening }
import ./guests { Direction }
import ./speech { Ramble, Topic }
import ./thread { Length }
import ./trousers { Flare, RowCount, Trousers }
import ./wording { Wording }

const mm_per_second = 1000.0

// The end is a case of its own, so that it stays the end when the evening grows longer.
type Bookmark = at(Length) | end

pub var choices = Choices {}

var bookmark: Bookmark = :at(0)
pub var is_playing = false

// Each part is read by a name of its own, so that a change to one doesn't redo what follows from
// the others.
pub live pattern = @choices.pattern
pub live ramble = @choices.ramble
pub live guests = @choices.guests

pub live unpicked = @choices.his_unpicked + @guests.unpicked()
pub live order = @guests.order()
pub live draft = speech.draft(@ramble, thanks: @guests.thanks(), order: @order)
pub live words = speech.spoken(@draft, @unpicked)
pub live topics = Topic.all.filter(topic => @words.any(word => word.topic == topic))

pub live tonight = Evening {
  rows: @pattern.rows(),
  words: @words.map(word => word.lettering.length()),
}

pub live outcome = @tonight.outcome()

pub live said = match @bookmark {
  :at(length) => min(length, @tonight.length())
  :end => @tonight.length()
}

pub live is_over = @said == @tonight.length()
pub live scene = @tonight.scene_at(@said)
pub live hem_height = bearing.hem_height(@scene.hem, @pattern.row_count)
pub live mood = bearing.mood(@scene)

pub fn tonight_in(flare: Flare) -> Evening {
  Evening { ..@tonight, rows: Trousers { ..@pattern, flare }.rows() }
}

// Opens another speech at his ankle, waiting.
pub fn start_over(chosen: Choices) {
  @choices = chosen
  go_to(0)
}

pub fn set_flare(flare: Flare) { @choices.pattern.flare = flare }
pub fn set_row_count(row_count: RowCount) { @choices.pattern.row_count = row_count }
pub fn set_ramble(amount: Ramble) { @choices.ramble = amount }

pub fn unpick_or_restore(topic: Topic) { @choices.unpick_or_restore(topic) }

pub fn add_guest(wording: Wording) {
  used = @said
  @choices.guests.add(wording)
  keep_using(used)
}

pub fn reword_guest(seat: Size, wording: Wording) {
  used = @said
  @choices.guests.reword(seat, wording)
  keep_using(used)
}

pub fn remove_guest(seat: Size) {
  used = @said
  @choices.guests.remove(seat)
  keep_using(used)
}

// Returns their new seat.
pub fn move_guest(seat: Size, direction: Direction) -> Size {
  used = @said
  new_seat = @choices.guests.move(seat, direction)
  keep_using(used)
  new_seat
}

// The bookmark may lie past the end of a speech that has shrunk, and he mustn't jump back to it.
fn keep_using(used: Length) {
  if @bookmark is :at(_) { @bookmark = :at(min(used, @tonight.length())) }
}

// Taking hold of the evening stops it from playing by itself.
pub fn go_to(length: Length) {
  @is_playing = false
  move_bookmark(length)
}

pub fn play_or_pause() {
  if @is_over { @bookmark = :at(0) }
  @is_playing = not @is_playing
}

task speak {
  run while @is_playing

  var last_frame = await Window.next_frame()
  while not @is_over {
    now = await Window.next_frame()

    // A hidden tab gets no frames, so a long gap counts as a short one.
    seconds = min(now - last_frame, 250.0) / 1000.0
    last_frame = now
    move_bookmark(@said + (seconds * mm_per_second).round().to_int_clamped(low: 0))
  }

  @is_playing = false
}

fn move_bookmark(length: Length) {
  @bookmark = if length >= @tonight.length() { :end } else { :at(length) }
}
