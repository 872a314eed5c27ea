// Where every millilitre is.
import ./exhibit

// The children go under the figures.
pub view Ledger(children: view()) {
  live tally = exhibit.jar.water.tally()
  live poured = exhibit.jar.water.poured

  <section>
    <header>
      <h2>"Where the water is"</h2>
      <button
        id="pour-back"
        class="small"
        class.asked={exhibit.search?.step == :pour}
        disabled={@tally.spill == 0 or exhibit.jug.is_spill_asked_for}
        on.click={exhibit.return_spill()}
      >
        "Pour the spill back"
      </button>
    </header>
    <div class="bar" aria-hidden="true">
      <div class="in-spout" style.flex-grow={@tally.spout}></div>
      <div class="in-tube" style.flex-grow={@tally.tube}></div>
      <div class="in-bird" style.flex-grow={@tally.bird}></div>
      <div class="in-spill" style.flex-grow={@tally.spill}></div>
    </div>
    <dl class="sum">
      <div class="in-spout"><dt>"Spout"</dt><dd>{@tally.spout}</dd></div>
      <div class="in-tube"><dt>"Tube"</dt><dd>{@tally.tube}</dd></div>
      <div class="in-bird"><dt>"Bird"</dt><dd>{@tally.bird}</dd></div>
      <div class="in-spill"><dt>"Spilled"</dt><dd>{@tally.spill}</dd></div>
      <div class="total"><dt>"Poured in"</dt><dd>"{@poured.with_commas()} ml"</dd></div>
    </dl>
    children()
  </section>
}
