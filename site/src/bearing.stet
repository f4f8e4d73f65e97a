// How the speaker is taking it.
import ./evening { Evening, Scene, steps_per_row }
import ./thread { Length }
import ./trousers { knee, thigh, waist }

pub type Mood = assured | puzzled | anxious | dignified | triumphant

// A hem's height above the ankle, in millimetres.
pub fn hem_height(hem: Int, row_count: Int) -> Int {
  // In any knit, it's as far toward his waist as it is through the rows, rounded down.
  spec top = row_count * steps_per_row
  claim if 0 <= hem <= top { result * top <= hem * waist < (result + 1) * top }
  claim if 0 <= hem <= top { 0 <= result <= waist and (result == waist) == (hem == top) }

  hem * waist / (row_count * steps_per_row)
}

pub fn mood(scene: Scene) -> Mood {
  // He celebrates only a finished speech, and keeps his composure when the trousers are gone.
  claim (result == :triumphant) == (scene.needle is none)
  claim if scene.loose_end is none { result is :dignified | :triumphant }

  // Until then, in any knit, he's at ease up to the knee and anxious from the thigh.
  spec top = scene.lost.size * steps_per_row
  claim if scene.needle is not none and scene.loose_end is not none {
    result != :dignified
      and (result == :assured) == (scene.hem * waist < knee * top)
      and (result == :anxious) == (scene.hem * waist >= thigh * top)
  }

  if scene.needle is none { return :triumphant }
  if scene.loose_end is none { return :dignified }
  height = hem_height(scene.hem, scene.lost.size)
  if height < knee { :assured } else if height < thigh { :puzzled } else { :anxious }
}

// His mouth opens about once a syllable.
pub fn is_mouth_open(scene: Scene) -> Bool {
  needle = scene.needle else return false
  scene.loose_end is not none and 0 < needle.along % 320 < 200
}

// The picture in words, for someone who can't see it.
pub fn describe(scene: Scene) -> Text {
  hems = match hem_height(scene.hem, scene.lost.size) {
    0..=59 => "his hems at his ankles"
    60..=349 => "his hems on his shins"
    350..=449 => "his hems at his knees"
    450..=749 => "his hems on his thighs"
    750..=899 => "a scrap of trousers above his undershorts"
    else => "only his undershorts and his dignity"
  }

  "A man in a tailcoat at a lectern, with {hems}"
}

// At any moment, a listener hears of a scrap, or of no trousers, just when that's what he has on.
pub proof fn describes_what_is_left(evening: Evening, said: Length) {
  spec left = evening.rows.sum() - min(said, min(evening.rows.sum(), evening.words.sum()))
  spec heard = describe(evening.scene_at(said))
  claim (heard
      == "A man in a tailcoat at a lectern, with a scrap of trousers above his undershorts")
    == (0 < left <= 3000)
  claim (heard == "A man in a tailcoat at a lectern, with only his undershorts and his dignity")
    == (left == 0)
}
