// The slider that drags through the evening, and the account of the thread.
import icons { Icon }
import ./sampler
import ./thread { in_words }

const notches = 400

pub view EveningBar() {
  live length = sampler.tonight.length()
  live notch = (sampler.said * notches + @length / 2) / @length

  <section class="bar" aria-label="Time">
    <PlayButton/>
    <label>
      <span>"Drag through the evening"</span>
      <input
        type="range"
        min="0"
        max={notches}
        value={@notch}
        aria-valuetext={position_in_words()}
        style.--filled="{@notch * 100 / notches}%"
        on.pointerdown={sampler.go_to(sampler.said)}
        on.input={sampler.go_to(value * @length / notches)}
      />
    </label>
    <p class="account">
      <span><b>{in_words(sampler.scene.lost.sum())}</b>" out of the trousers "</span>
      <span class="equals">"= "</span>
      <span><b>{in_words(sampler.scene.laid.sum())}</b>" into the words"</span>
    </p>
  </section>
}

view PlayButton() {
  <button class="primary" on.click={sampler.play_or_pause()}>
    if sampler.is_playing {
      <Icon name={icons.pause}/>
      "Pause"
    } else if sampler.is_over {
      <Icon name={icons.rotate_ccw}/>
      "From the top"
    } else {
      <Icon name={icons.play}/>
      "Let him speak"
    }
  </button>
}

fn position_in_words() -> Text {
  needle = sampler.scene.needle else return "The end of the speech"
  "Word {needle.piece + 1} of {sampler.words.size}: {sampler.words[needle.piece].text}"
}
