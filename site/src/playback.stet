// Plays the evening, and keeps his place in it.
import ./bearing
import ./sampler
import ./thread { Length }

const mm_per_second = 1000.0

// The end is a case of its own, so that it stays the end when the evening grows longer.
type Bookmark = at(Length) | end

// A slider or Unpick may leave this past the end of the evening. That's on purpose, so that when
// the evening grows again, he takes up the thread that he gave back, as far as he had got.
var bookmark: Bookmark = :at(0)
pub var is_playing = false

pub live said = match @bookmark {
  :at(length) => min(length, sampler.tonight.length())
  :end => sampler.tonight.length()
}

pub live is_over = @said == sampler.tonight.length()
pub live scene = sampler.tonight.scene_at(@said)
pub live hem_height = bearing.hem_height(@scene.hem, sampler.pattern.row_count)
pub live mood = bearing.mood(@scene)

// Puts him where he has used this much, or at the end of an evening that's now shorter. Unlike a
// slider or Unpick, this has him forget any thread that he gave back, so he can't jump to it later.
pub fn keep_using(used: Length) {
  if @bookmark is :at(_) { @bookmark = :at(min(used, sampler.tonight.length())) }
}

// Taking hold of the evening stops it from playing by itself.
pub fn go_to(length: Length) {
  @is_playing = false
  move_bookmark(length)
}

pub fn play_or_pause() {
  if @is_over { @bookmark = :at(0) }
  @is_playing = not @is_playing
}

task speak {
  run while @is_playing

  var last_frame = await Window.next_frame()
  while not @is_over {
    now = await Window.next_frame()

    // A hidden tab gets no frames, so a long gap counts as a short one.
    seconds = min(now - last_frame, 250.0) / 1000.0
    last_frame = now
    move_bookmark(@said + (seconds * mm_per_second).round().to_int_clamped(low: 0))
  }

  @is_playing = false
}

fn move_bookmark(length: Length) {
  @bookmark = if length >= sampler.tonight.length() { :end } else { :at(length) }
}
