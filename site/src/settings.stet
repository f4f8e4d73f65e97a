// The three sliders.
import ./sampler
import ./slider { Slider }
import ./speech { ramble_name }
import ./trousers { knit_name, style_name }

pub view Settings() {
  live flare = sampler.pattern.flare
  live rows = sampler.pattern.row_count

  <div class="settings">
    <Setting
      label="Width of the legs"
      reading={style_name(@flare)}
      notch={@flare}
      low={trousers.drainpipes}
      high={trousers.flares}
      on.slide={sampler.set_flare(value)}
    />
    <Setting
      label="Fineness of the knit"
      reading="{knit_name(@rows)}, {@rows} rows"
      notch={@rows}
      low={trousers.fewest_rows}
      high={trousers.most_rows}
      on.slide={sampler.set_row_count(value)}
    />
    <Setting
      label="How much he rambles"
      reading={ramble_name(sampler.ramble)}
      notch={sampler.ramble}
      low={0}
      high={speech.most_ramble}
      on.slide={sampler.set_ramble(value)}
    />
  </div>
}

view Setting(label: Str, reading: Str, notch: Int, low: Int, high: Int, on.slide: Int) {
  <label>
    <span>{label}</span>
    <i class="reading">{reading}</i>
    <Slider
      aria-label={label}
      aria-valuetext={reading}
      notch={notch}
      low={low}
      high={high}
      on.slide={on.slide(value)}
    />
  </label>
}
