// A field guide to the jar's calls. It marks those that are heard or found, plays each one, and
// starts a search for it.
import icons { Icon }
import ./exhibit
import ./listener { Call }
import ./recipes
import ./usher

pub view Guide() {
  <section>
    <header>
      <h2>"Its six calls"</h2>
      <p class="score">"{exhibit.notebook.found.size} of {Call.all.size} found"</p>
    </header>
    <ul>
      for call in Call.all { <Entry call={call}/> }
    </ul>
    <p class="sr-only" role="status">
      if exhibit.notebook.latest is some(call) {
        verb = if exhibit.notebook.mark(call) == :found { "Found" } else { "Heard" }
        "{verb}: {recipes.title(call)}"
      }
    </p>
  </section>
}

view Entry(call: Call) {
  live is_playing = exhibit.is_playing(call)
  live is_sought = exhibit.search?.call == call
  live offer = if @is_sought { "Give up" } else { "Help me find it" }
  live mark = exhibit.notebook.mark(call)

  <li class.heard={@mark == :heard} class.found={@mark == :found}>
    <button class="plain" aria-pressed={@is_playing} on.click={exhibit.toggle_recipe(call)}>
      <span class="medal">
        <Icon name={if @is_playing { icons.pause } else { icons.play }}/>
      </span>
      <span class="words">
        <strong>{recipes.title(call)}</strong>
        if @mark is some(mark) {
          <span class="tick">
            <Icon name={if mark == :found { icons.check } else { icons.ear }}/>{mark.name}
          </span>
        }
        <small>{recipes.explanation(call)}</small>
      </span>
    </button>
    <button
      class="plain help"
      class.sought={@is_sought}
      aria-label="{@offer}: {recipes.title(call)}"
      on.click={if @is_sought { exhibit.end_search() } else { ask_for_help(call) }}
    >
      {@offer}
    </button>
  </li>
}

fn ask_for_help(call: Call) {
  exhibit.start_search(call)
  usher.show_first_step()
}
