// The field guide, which explains what's going on.
import widgets/dialog

pub view Guide(children: view(), on.close) {
  <dialog.Dialog aria-label="Field guide" on.close={on.close()}>
    <h2 tabindex="-1" autofocus>"Nobody planned these paths"</h2>
    <p>
      "Vicuñas sleep on high ground, and come down each day to the nearest spring. "
      "Each looks six steps ahead, and won't take one that's steeper than its limit, "
      "so on a steep face it has to slant. Hooves cut little ledges, which make that slant "
      "cheaper for those behind. In a few days there's a trail, and in a few more "
      "the weather takes back one that isn't used."
    </p>
    <p>
      "A mother keeps to her calf's limit, so her cream trails wind more than the bachelors' "
      "red ones. When you watch an animal, red ticks are steps that are too steep, "
      "white lines are ways that it's weighing, and the yellow one is its choice."
    </p>
    <p>
      "Try a ridge across a trail, and then dig a pass through it. Or raise a hill, and put a "
      "spring on top. Scroll or pinch to zoom, and drag with two fingers or the right button "
      "to look around."
    </p>
    <p>
      "With a keyboard, tab to the mountain. The arrows move a crosshair, and look around at the "
      "window's edge. Space clicks, or drags while you hold it, and + and - zoom."
    </p>
    children()
    <footer><button class="primary" on.click={on.close()}>"Back to the mountain"</button></footer>
  </dialog.Dialog>
}
