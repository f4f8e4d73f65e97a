// The slider that drags through the evening, and the account of the thread.
import icons { Icon }
import ./notches { last_notch, notch_at, said_at }
import ./playback
import ./sampler
import ./slider { Slider }
import ./thread { in_words }

pub view EveningBar() {
  live length = sampler.tonight.length()
  live notch = notch_at(playback.said, @length)

  <section class="bar" aria-label="Time">
    <PlayButton/>
    <label>
      <span>"Drag through the evening"</span>
      <Slider
        notch={@notch}
        low={0}
        high={last_notch}
        aria-valuetext={position_in_words()}
        on.take_hold={playback.go_to(playback.said)}
        on.slide={playback.go_to(said_at(value, @length))}
      />
    </label>
    <p class="account">
      <span><b>{in_words(playback.scene.lost.sum())}</b>" out of the trousers "</span>
      <span class="equals">"= "</span>
      <span><b>{in_words(playback.scene.laid.sum())}</b>" into the words"</span>
    </p>
  </section>
}

view PlayButton() {
  <button class="primary" on.click={playback.play_or_pause()}>
    if playback.is_playing {
      <Icon name={icons.pause}/>
      "Pause"
    } else if playback.is_over {
      <Icon name={icons.rotate_ccw}/>
      "From the top"
    } else {
      <Icon name={icons.play}/>
      "Let him speak"
    }
  </button>
}

fn position_in_words() -> Text {
  needle = playback.scene.needle else return "The end of the speech"
  "Word {needle.piece + 1} of {sampler.words.size}: {sampler.words[needle.piece].text}"
}
