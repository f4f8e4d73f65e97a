// How the speaker is taking it.
import ./evening { Scene, steps_per_row }
import ./trousers { knee, thigh, waist }

pub type Mood = assured | puzzled | anxious | dignified | triumphant

// A hem's height above the ankle, in millimetres.
pub fn hem_height(hem: Int, row_count: Int) -> Int { hem * waist / (row_count * steps_per_row) }

pub fn mood(scene: Scene) -> Mood {
  if scene.needle is none { return :triumphant }
  if scene.loose_end is none { return :dignified }
  height = hem_height(scene.hem, scene.lost.size)
  if height < knee { :assured } else if height < thigh { :puzzled } else { :anxious }
}

// His mouth opens about once a syllable.
pub fn is_mouth_open(scene: Scene) -> Bool {
  needle = scene.needle else return false
  scene.loose_end is not none and 0 < needle.along % 320 < 200
}

// The picture in words, for someone who can't see it.
pub fn describe(scene: Scene) -> Text {
  hems = match hem_height(scene.hem, scene.lost.size) {
    0..=59 => "his hems at his ankles"
    60..=349 => "his hems on his shins"
    350..=449 => "his hems at his knees"
    450..=749 => "his hems on his thighs"
    750..=899 => "a scrap of trousers above his undershorts"
    else => "only his undershorts and his dignity"
  }

  "A man in a tailcoat at a lectern, with {hems}"
}
