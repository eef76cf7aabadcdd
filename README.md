# Switchbacks Without a Surveyor

A mountainside in the Andes, drawn in the browser by WebGPU and written in Stet. Four herds of vicuñas sleep on high ground and come down each day to the nearest spring. Each animal looks six steps ahead for footing that it can afford, and its hooves cut ledges that make the same slant cheaper for those behind. A day lasts two minutes, and within a few there are hairpins: long cream ones worn by mothers with calves, and steeper red ones worn by bachelors. The weather takes back any that aren't used.

    stet run     # serves it at http://127.0.0.1:8080
    stet test    # runs the tests, some of them in Chromium
    stet prove   # proves the claims

- **Raise, Lower and Smooth** shape the ground as you drag. Drag a spring with any tool to move it.
- **Watch** follows the animal that you pick, and shows the steps that are too steep for it, the ways that it's weighing, and its choice.
- Scroll or pinch to zoom, and drag with two fingers or the right button to look around.
- The toolbar pauses or hurries the days, makes a new mountain, and opens a guide that lists the keys. Nothing is saved when you leave.

## The rules, and what's proved

These are proved for any ground and any step.

- **No animal takes a step steeper than its limit, and a mother keeps to her calf's.** A step is a meter long, and is judged by the heights of its two ends. Any step that's within the limit and on the map is allowed, and its energy is charged. A refused step changes nothing.
- **Soil that's cut from a ledge lands just below it, unit for unit.** It goes to the lowest of the four cells that touch the cut, and no other cell's height changes. However much time passes, the mountain's total is the same. The viewer's brush does add and remove soil.
- **Climbing costs more energy than descending gives back,** on any footing. No step is free, and no walk over hills and back to the same height costs less than as many level steps on a perfect path.
- **A ledge makes its slant cheaper.** A hoof never lessens a cell's footing along its own slant. It adds to it on fresh ground, and along a ledge that isn't yet full. For the same rise, more footing always costs less.

These are only tested, on a few mountains.

- Animals go straight down an easy slope, zigzag on a steep one, and get round a wall. Those who come later spend less, and mothers' routes are longer and gentler than bachelors'.
- Everyone drinks each day and sleeps high up. Calves keep up, herds follow a spring that's moved, and they leave a bed that's dug away.
- A step cuts and feels the ledges that lie under it, heights between cells are blended rightly, and the brush leaves no hill or pit too pointed for a calf.
- The page draws the ground, sky, trails, animals, springs, cliffs, condors and sight lines where they belong, and shows the right figures. Those tests use a software GPU, and nobody has measured the frame rate on a real one.

Arriving isn't promised. On a badly broken mountain, an animal may give up on water for the day, or sleep where night finds it. It comes to no harm, and tries again in the morning.

## How an animal chooses

It weighs the energy of the next six steps, and guesses at the rest from how far off and how high its goal is. It also has habits: it prefers trodden ground, dislikes turning sharply twice in a row, and grows uneasy far from the straight line to its goal. Those set the length of a zigzag's legs. Where it's getting nowhere, its herd learns to avoid the place for the rest of that trip.

## The code

It's all in site/src.

- rules/ has the soil, the ledges, energy and stepping, in whole numbers, with their claims.
- life/ has what the animals decide, and the mountain's shape. Start with pasture.stet and looking.stet.
- picture/ draws it, starting from scene.stet. It's a flat picture in layers, with no images.
- world.stet joins those to the viewer's hand, and app.stet is the page.

The page uses Stet's look, icons, dialog, tooltips, shortcuts and extra/gestures. It leaves extra/zoomable, which would enlarge the canvas's pixels and take the drags that sculpt, and toasts, since it has no passing notices.
