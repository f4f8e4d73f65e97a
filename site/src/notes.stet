// Three notes under the sampler, which explain the graph with tonight's figures.
import ./plot
import ./sampler
import ./thread { in_words }
import ./trousers { drainpipes, flares, shin, thigh }

pub view Notes() {
  <footer class="notes">
    <PaceNote/>
    <FlaresNote/>
    <TotalsNote/>
  </footer>
}

view PaceNote() {
  at_shin = sampler.pattern.row_at(shin)
  at_thigh = sampler.pattern.row_at(thigh)

  <section>
    <h2>"Why the hem races, then lingers"</h2>
    <p>
      "He uses thread at a steady rate, but the rows differ. One at the shin holds "
      <b>{in_words(at_shin)}</b>" and one at the thigh holds "<b>{in_words(at_thigh)}</b>". "
      if at_shin * 4 <= at_thigh * 3 {
        "So the line climbs steeply to the knee, and then eases off."
      } else {
        "In legs this wide, the shin lasts nearly as well as the thigh. Narrow them to see it race."
      }
    </p>
  </section>
}

view FlaresNote() {
  extra = sampler.tonight_in(flares).supply() - sampler.tonight_in(drainpipes).supply()
  longest =
    plot.bands(sampler.words, sampler.order).map(band => band.to - band.from).max() else return

  <section>
    <h2>"What flares buy"</h2>
    <p>
      "Flares put long rows where the short ones were. In this knit they hold "
      <b>{in_words(extra)}</b>" more than drainpipes. That is a whole extra paragraph, since even "
      "his longest takes only "<b>{in_words(longest)}</b>"."
    </p>
  </section>
}

view TotalsNote() {
  <section>
    <h2>"Where it all goes"</h2>
    <p>
      "A word costs what its stitches measure. These "<b>"{sampler.words.size}"</b>" words need "
      <b>{in_words(sampler.tonight.need())}</b>", and the trousers hold "
      <b>{in_words(sampler.tonight.supply())}</b>", front and back. A finer knit packs in more "
      "rows. The undershorts are shop-bought, and quite safe."
    </p>
  </section>
}
