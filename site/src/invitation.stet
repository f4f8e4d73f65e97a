// The buttons under the speech that ask the visitor to join in.
import icons { Icon }
import ./address
import ./sampler
import ./thank_form { Purpose, ThankForm }

pub view Invitation() {
  live is_full = sampler.guests.is_full()

  <div class="invitation">
    <div class="tags">
      <button
        id={Purpose.add.button_id()}
        class="sewn"
        disabled={@is_full or thank_form.is_open}
        aria-describedby={if @is_full { "full" }}
        on.click={thank_form.open(:add)}
      >
        <Icon name={icons.heart}/>
        "Thank someone"
      </button>
      <button class="sewn" on.click={address.copy_link()}>
        <Icon name={icons.link}/>
        "Copy link"
      </button>
      <p class="copying" aria-live="polite">
        match address.news {
          some(:copied) => "Link copied."
          some(:not_copied) => "Not copied. Use the address bar."
          else => {}
        }
      </p>
    </div>
    if @is_full {
      <p id="full">"He has room for only three of yours. Remove one to add another."</p>
    }
    <ThankForm/>
  </div>
}
