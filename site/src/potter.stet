// What the potter says, under the picture.
import ./exhibit

pub view Potter() {
  <div class="potter">
    <div class="words" aria-live="polite">
      if exhibit.hiss_watch.says_air_is_too_slow() {
        <p>"The air is too slow to sing. Try a steeper tip, a wider tube or a larger cavity."</p>
      }
    </div>
  </div>
}
