// A field guide to the jar's calls. It ticks off those that have been heard, and can play each one.
import icons { Icon }
import ./exhibit
import ./listener { Call }
import ./recipes

pub view Guide() {
  <section>
    <header>
      <h2>"Its six calls"</h2>
      <p class="score">"{exhibit.heard.size} of {Call.all.size} heard"</p>
    </header>
    <ul>
      for call in Call.all { <Entry call={call}/> }
    </ul>
    <p class="sr-only" role="status">
      if exhibit.heard.last() is some(call) { "Heard: {recipes.title(call)}" }
    </p>
  </section>
}

view Entry(call: Call) {
  live is_playing = exhibit.is_playing(call)
  live is_heard = exhibit.heard.has(call)

  <li class.heard={@is_heard}>
    <button class="plain" aria-pressed={@is_playing} on.click={exhibit.toggle_recipe(call)}>
      <span class="medal">
        <Icon name={if @is_playing { icons.pause } else { icons.play }}/>
      </span>
      <span class="words">
        <strong>{recipes.title(call)}</strong>
        <small>{recipes.explanation(call)}</small>
      </span>
      if @is_heard {
        <span class="tick"><Icon name={icons.check}/>"heard"</span>
      }
    </button>
  </li>
}
