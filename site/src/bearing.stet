// How the speaker is taking it.
import ./evening { Scene, steps_per_row }
import ./trousers { Remnant, knee, remnant, thigh, waist }

pub type Mood = assured | puzzled | anxious | dignified | triumphant

// A hem's height above the ankle, in millimetres.
pub fn hem_height(hem: Int, row_count: Int) -> Int {
  // In any knit, it's as far toward his waist as it is through the rows, rounded down.
  spec top = row_count * steps_per_row
  claim if 0 <= hem <= top { result * top <= hem * waist < (result + 1) * top }
  claim if 0 <= hem <= top { 0 <= result <= waist and (result == waist) == (hem == top) }

  hem * waist / (row_count * steps_per_row)
}

pub fn mood(scene: Scene) -> Mood {
  // He celebrates only a finished speech, and keeps his composure when the trousers are gone.
  claim (result == :triumphant) == (scene.needle is none)
  claim if scene.loose_end is none { result is :dignified | :triumphant }

  // Until then, in any knit, he's at ease up to the knee and anxious from the thigh.
  spec top = scene.lost.size * steps_per_row
  claim if scene.needle is not none and scene.loose_end is not none {
    result != :dignified
      and (result == :assured) == (scene.hem * waist < knee * top)
      and (result == :anxious) == (scene.hem * waist >= thigh * top)
  }

  if scene.needle is none { return :triumphant }
  if scene.loose_end is none { return :dignified }
  height = hem_height(scene.hem, scene.lost.size)
  if height < knee { :assured } else if height < thigh { :puzzled } else { :anxious }
}

// His mouth opens about once a syllable.
pub fn is_mouth_open(scene: Scene) -> Bool {
  needle = scene.needle else return false
  scene.loose_end is not none and 0 < needle.along % 320 < 200
}

// The picture in words, for someone who can't see it.
pub fn describe(scene: Scene) -> Text {
  // A listener hears of a scrap, or of no trousers, just when that's what he has on.
  spec man = "A man in a tailcoat at a lectern"
  claim (result == "{man}, with a scrap of trousers above his undershorts")
    == (0 < scene.worn <= 3000)
  claim (result == "{man}, with only his undershorts and his dignity") == (scene.worn == 0)

  legs = legwear(remnant(scene.worn), hem_height(scene.hem, scene.lost.size))
  "A man in a tailcoat at a lectern, with {legs}"
}

table legwear(left: Remnant, height: Int) -> Str {
  :nothing | _         => "only his undershorts and his dignity"
  :scrap   | _         => "a scrap of trousers above his undershorts"
  :plenty  | 0..=59    => "his hems at his ankles"
  :plenty  | 60..=349  => "his hems on his shins"
  :plenty  | 350..=449 => "his hems at his knees"
  :plenty  | 450..=749 => "his hems on his thighs"
  :plenty  | _         => "his hems at his hips"
}
