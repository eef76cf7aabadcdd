// The field guide, which explains what's going on.
import widgets/dialog

pub view Guide(children: view(), on.close) {
  <dialog.Dialog aria-label="Field guide" on.close={on.close()}>
    <h2 tabindex="-1" autofocus>"Nobody planned these paths"</h2>
    <p>
      "Vicuñas sleep on high ground, and come down each day to the nearest spring. "
      "Each looks six steps ahead, and won't take one that's steeper than its limit, "
      "so on a steep face it has to slant. Hooves cut little ledges, which make that slant "
      "cheaper for those behind. In a few days there's a trail, and in a few more "
      "the weather takes back one that isn't used."
    </p>
    <p>
      "A mother keeps to her calf's limit, so her cream trails wind more than the bachelors' "
      "red ones. When you watch an animal, red ticks are steps that are too steep, "
      "white lines are ways that it's weighing, and the yellow one is its choice."
    </p>
    <p>
      "To call a vicuña, choose Watch, drag from it, and let go on the ground. It walks straight "
      "to the flag, or finds its own way where that's too steep, and then takes up its day. "
      "A drag from a calf calls its mother. A call lasts 15 seconds at most, and an animal "
      "that's asleep won't come. Let go in the sky to call nobody."
    </p>
    <p>
      "Try a ridge across a trail, and then dig a pass through it. Or raise a hill, and put a "
      "spring on top. Scroll or pinch to zoom, and drag with two fingers or the right button "
      "to look around."
    </p>
    <p>
      "The diary has a page for the opening, and for each of the latest 30 sunrises. Pick one, or "
      "play through them, while the present waits. Each tells of the day before: the average route "
      "to water, the energy that an adult spent, as meters of level, well-worn path, and how many "
      "went thirsty or never got home. A calf counts with its mother. Blue bars on the chart mark "
      "the days on which you changed something."
    </p>
    <p>
      "“Carry on from here” makes a page the present, and drops all that came later. Undo takes "
      "the whole world back to just before your latest stroke, spring drag or call, up to ten "
      "times. There's no redo. This browser saves the mountain and its diary as you go, and tells "
      "you if it can't."
    </p>
    <p>
      "With a keyboard, tab to the mountain. The arrows move a crosshair, and look around at the "
      "window's edge. Space clicks, or drags while you hold it, and + and - zoom. To call an "
      "animal, hold Space on it, steer to the spot, and let go. In the diary, "
      "the arrows turn the pages, and Escape closes it."
    </p>
    children()
    <footer><button class="primary" on.click={on.close()}>"Back to the mountain"</button></footer>
  </dialog.Dialog>
}
