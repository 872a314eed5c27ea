// What the potter says, under the picture.
import ./exhibit
import ./recipes
import ./wording

pub view Potter() {
  live call = exhibit.search?.call
  live step = exhibit.search?.step

  // A steeper tip is the opposite of what a stalled pour needs.
  live is_too_slow =
    exhibit.hiss_watch.says_air_is_too_slow() and not exhibit.jug.says_spout_is_full()

  <div class="potter" class.searching={@call is not none}>
    <div class="words" aria-live="polite">
      if @call is some(call) and @step is some(step) {
        <h2>"Finding {recipes.title(call)}"</h2>
        <p class="step" key={call}>{wording.words_for(call, step)}</p>
      }
      if exhibit.help is :praising(found) {
        <p class="praise">"Well done! You found “{recipes.title(found)}” on your own jar."</p>
      }
      if @is_too_slow {
        <p>"The air is too slow to sing. Try a steeper tip, a wider tube or a larger cavity."</p>
      }
    </div>
    if @call is not none {
      <button class="link" on.click={exhibit.end_search()}>"Give up"</button>
    } else if exhibit.help is :waiting and not @is_too_slow {
      <p class="invitation">
        "Can you shape a jar for each of its six calls? Ask the potter for help with any of them."
      </p>
    }
  </div>
}
