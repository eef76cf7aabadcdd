# Switchbacks Without a Surveyor

A mountainside in the Andes, drawn in the browser by WebGPU and written in Stet. Four herds of vicuñas sleep on high ground and come down each day to the nearest spring. Each animal looks six steps ahead for footing that it can afford, and its hooves cut ledges that make the same slant cheaper for those behind. A day lasts two minutes, and within a few there are hairpins: long cream ones worn by mothers with calves, and steeper red ones worn by bachelors. The weather takes back any that aren't used.

    stet run     # serves it at http://127.0.0.1:8080
    stet test    # runs the tests, some of them in Chromium
    stet prove   # proves the claims

- **Raise, Lower and Smooth** shape the ground as you drag. Drag a spring with any tool to move it.
- **Watch** follows the animal that you pick, or a calf's mother, and shows the steps that are too steep for it, the ways that it's weighing, and its choice. Drag from an animal to call it.
- Scroll or pinch to zoom, and drag with two fingers or the right button to look around.
- With a keyboard, tab to the mountain. The arrows move a crosshair, and look around at the window's edge. Space clicks, or drags while it's held, and + and - zoom.
- The toolbar pauses or hurries the days, undoes a change, opens the diary, makes a new mountain, and opens a guide that lists the keys.

## Dragging

- **The brush works, and a spring is carried, only while the left button, one finger or Space is held.**
- **A drag is cut off** by a second finger or button, by hiding the tab or leaving the window, and by finding that its button is no longer held. A stroke keeps what it has done, a spring stays where it was last carried, and nobody is called.
- After a second finger or button, the mountain is left alone until they're all up, though the picture can still be moved. After the others, Undo works at once.

## Calling

- **With Watch, drag from a vicuña and let go on the ground.** It walks straight there, without stopping to eat, drink or sleep, and a flag marks the spot. Once it's within a meter, it takes up its day from there. A drag from a calf calls its mother, who still waits if her calf is lost.
- **A call never makes it take a step that's too steep.** That rule outranks walking straight. So it goes straight as far as it can, with sidesteps of up to 70 cm, and then finds its own way, as it does to water, until the rest is clear. It may not get there.
- **A call lasts 15 seconds at most,** and ends when stragglers lie down. A new one to the same animal replaces it, and several animals may each have one. A sleeping animal can't be called.
- **It goes at a walk,** even if it was trotting because it was late. Afterward it eats back what it spent, as on any trip. If the call ends after sunset, it turns for home, thirsty or not.
- **Its steps cost energy and wear ledges,** and count in its route if it's on the way to water.
- **A call is a change,** as a stroke and a spring drag are. It marks the day, is saved, and can be undone.
- **Letting go in the sky or outside the picture calls nobody,** and nor does a drag that's cut off.
- **A press on any part of an animal or her calf, as it's drawn, takes her.** Where animals overlap, it's the one in front, for a click too. Within 2 meters of a pool's middle, a press always takes the spring. A ring shows which it will be, and stays on what's held.
- **A press that just misses** takes an animal from up to 3 meters off its body's middle. Within 4 meters of a pool's middle that's only 1.2, and otherwise it takes the spring.

## The diary

- **Pages.** It records the whole world when a mountain opens and at each sunrise, and keeps the opening and the latest 30 sunrises. While it's open the present waits, and the tools and the pace can't be used. Play shows two pages a second, and starts over if it's pressed on the last.
- **Figures.** A sunrise's page reports the day just ended. A route is averaged over those who drank that day, and energy over all the adults, as meters of level, well-worn path. A mother who goes thirsty, or never gets home, counts as two. Home is within 3.5 meters of the herd's bed. The chart marks the days with a stroke, a spring drag or a call.
- **Carry on from here** asks, makes a page the present, and drops everything later. A change from before that page can still be undone.
- **Undo** returns the whole world to just before the latest stroke, spring drag or call, up to ten deep. It asks only if that would drop a page, and does nothing during a drag or in the diary. It doesn't bring back a page that had grown too old, and the clouds drift on. There's no redo.
- **Time** passes in ticks of a twenty-fifth of a second, whatever the pace or the frame rate. So a world that's restored and left alone repeats the same steps.

## Saving

- The browser keeps the present and the diary at each sunrise, after each change or going back, and when the tab is hidden. The next visit opens there, at 1×, with nothing to undo.
- The browser asks before leaving only while a stroke, a spring drag, a call, a going back or a new mountain is unsaved. If storage is full or refused, the page says so and carries on.
- A save is one file, so one that's interrupted leaves the previous one.
- **A tab never replaces another tab's newer save unless the viewer changes something in it.** A tab is behind once another has saved since it last opened or saved, even if that one was only hidden. It carries on, but saves nothing at sunrise or when it's hidden, and says so. A reload opens the newer save. A lone tab is never behind.
- A stroke, a spring drag, a call, a going back or a new mountain in a tab that's behind replaces the save whole, and the tab then saves as usual. If storage is full, it tries again at each save that's due, until another tab saves again.
- If two tabs save at the same moment, either may win, and the other is then behind. If the browser won't say whose save it holds, a tab saves only a change, and otherwise says that it isn't saved.
- A save from before there were calls still opens. A page from then can't read a newer save, and would take it for damaged.
- A save that's damaged, or breaks the mountain's rules, is refused whole, with a notice, and a fresh mountain opens. If the browser won't hand over a save at all, there may still be a good one, so that visit saves nothing and says so.

## Limits

- **A step is judged by its two ends.** So an animal steps over a bump or a rut, which was up to 21 cm in trials. On an untouched mountain, 1 to 7 steps in 100 have a half that's steeper than the limit.
- **The brush never refuses.** Repeated strokes, or one at the map's edge, can leave a point that a calf can't step off. That caught one family in 600 tries, which the weather freed by the sixth day.
- **Drinking distance ignores height.** It's 3.5 meters on the map, so on a steep hill an animal may drink from almost four meters below the pool.
- **The crags weather** as soil does, and the peaks are rounded by the hundredth day.
- **A first finger waits 0.15 seconds for a second,** and then uses the tool. Two fingers let go of a watched animal once they've dragged by 40 pixels, and so does the one that's left from a pinch.
- **A second finger counts only if it lands on the picture.**
- **Every brush smooths a little,** so Raise can blunt a sharp peak.
- **Reloading or closing loses the time since the latest save,** but no change.

## The rules, and what's proved

These are proved for any ground and any step. The ground is a grid of cells, half a meter apart, and a unit of soil is a millimeter of one cell's height. A step's slant is the line that it follows on the map, in either direction.

- **No animal ever takes a step steeper than its limit, and a mother keeps to her calf's.** A step is a meter long, or up to two millimeters more, and is judged by the heights of its two ends as it's taken. Any step that's within the limit and on the map is allowed. A refused step changes nothing.
- **Animals move only by those steps.** Unless the whole world is replaced, by a new mountain, going back or a reload, neither time nor the viewer adds or drops an animal, changes its limit, or puts it anywhere that it didn't walk to. A mother's step doesn't move her calf, nor the calf's its mother.
- **The height of any place is a blend of the four cells around it,** weighted by how near each is. It's never above them all, or below them all.
- **A step's cost depends on its rise, and on the ledges under its middle and its end.** It then wears just those ledges. A hoof widens a ledge by up to 12 millimeters, and cuts a unit of soil for every 6. It cuts less only where the loose soil would pile up higher than the cut.
- **Soil that's cut from a ledge lands just below it, unit for unit.** It goes to the lowest of the four cells that touch the cut, and no other cell's height or ledge changes. What the weather crumbles lands in the same way, and it only crumbles a cell that juts out. However much time passes, the mountain's total is the same. The viewer's brush does add and remove soil.
- **Climbing costs more energy than descending the same height gives back,** on any footing. No step is free. A walk that climbs and ends at the height where it began costs more than as many level steps on the same footing.
- **A ledge makes steps along its slant cheaper,** and the wider it is, the cheaper. It helps other slants less, and not at all from 45 degrees off. A hoof never leaves a ledge worse for the next step on the hoof's slant. It leaves it better on fresh ground, and along a ledge that can still widen.
- **Raising or lowering a cell with the brush buries its ledge,** by as much in two small moves the same way as in one large one. Soil that hooves or the weather move buries nothing.
- **A call reaches just the animal that's called,** moves nobody by itself, and marks the day. Calling an animal that's asleep, or calling once stragglers have lain down, changes nothing. Only calling makes a call, moves its spot or gives it more time, though going back can bring one back.
- **A call is over after 15 seconds, or when stragglers lie down.** While it lasts, the animal doesn't eat, drink or lie down. The animal gives it up early only within a meter of the spot, or in its last hundredth of a second. That it walks there, and that arriving does end the call, is only tested.
- **Nothing alters a page.** Each sunrise adds one, and time drops none until there are 31. Only a new mountain replaces the opening.
- **Looking through the diary changes neither the present nor any page,** whatever time passes or is asked for, short of carrying on or a new mountain.
- **Going back gives exactly the world that was kept.** Carrying on keeps just the pages up to that one, and nothing later to undo. Undo returns to the world from just before the latest change, and drops a page only when the viewer's request allows that. Which pages it drops is only tested.

This is where those proofs stop.

- Nothing judges the ground between a step's two ends.
- The rules of soil, ledges, energy, calls and keeping pages are proved of the parts that do those jobs. That the rest of the program uses those parts rightly is only tested: that a step wears the mountain itself and not a copy, that every animal gets each tick with the right time of day, that the weather comes as often as it should, and that nothing else sculpts, calls or replaces the diary. One test follows every move of a whole day, on three mountains that are being sculpted, with and without calls, and accounts for all the energy, soil and ledges.
- The drawn animal trails behind its steps. It's proved that an animal takes one step at a time, and only once its drawing reports that it has caught up. That the drawing really stays within a quarter of a meter of the step, at a proper speed, is only tested, on those same days.
- No proof covers the page's own code, which opens the mountain, passes on the viewer's requests, asks before going back, and saves. That's only tested, and so is where one change ends and the next begins.
- The rules of steepness, soil and energy hold in a world that's read from a save, from then on. That it's the same world that was saved is only tested, as is that a restored world repeats its steps.
- They don't rule out a crash or a freeze. Indexes and sums that the compiler can't show to be safe are checked as the page runs.

These are only tested, on a few mountains.

- Animals go straight down an easy slope, zigzag on a steep one, and get round a wall. Those who come later spend less, and mothers' routes are longer and gentler than bachelors'.
- Every mother starts with a calf. Everyone drinks each day and sleeps high up. Calves keep up, herds follow a spring that's moved, and they leave a bed that's dug away.
- A called animal walks straight and steadily on easy ground, zigzags up the face, gets round a tower, and takes up its day. Its steps count in its route, and its calf follows. Which drags call whom is tested too, by pressing all over every animal that's drawn, in 24 scenes.
- With no calls, the first two days and a morning, with a ridge, come out byte for byte as they did before there were calls, and that save opens.
- The 48 headings are evenly spaced, and a brush that's held still in the middle of an even slope leaves no hill or pit too pointed for a calf.
- Only a drag moves a spring, and the pointer picks the animal or spring that it's on, even in a crowd. The keyboard can do all that the mouse does. A drag does nothing while the GPU is away.
- Two fingers and the right button move the picture and leave the mountain alone. A test's browser can't drag with the right button, so that's tested with made-up events, as are buttons and fingers in any order, and the end of a pinch.
- A drag by mouse, finger or Space ends when the tab is hidden, and the mouse's when its button is found to be up. Leaving the window was only tried by hand, with a made-up event.
- The diary's figures match those of a test that follows every animal. A page is the world at its very sunrise. Undo goes ten deep and drops just the later pages, and it's the oldest sunrise that a full diary drops.
- Damaged and forged saves are refused, and the page copes with full storage. Three tabs that take turns at random keep to the rules of who may save, and give the notice just when they're behind. That a write is all or nothing is the browser's promise. Saves that overlap in one tab were only tried by hand.
- A cliff's trails are bright lines on dark rock, and no panel hides the moon or a spring, in ten sizes of window.
- The page draws the ground, sky, trails, animals, springs, cliffs, tussocks, boulders, condors, sight lines and a call's line and flag where they belong, and shows the right figures. Those tests read a few pixels from a software GPU, and nobody has measured the frame rate on a real one.

A full diary's save is 6.5 MB. Timed by hand in Chromium, over 40 days at 16× with nothing drawn, a sunrise's frame took about 12 ms of script, and an ordinary one 9.

Arriving isn't promised. On a badly broken mountain, an animal may give up on water for the day, or sleep where night finds it. It comes to no harm, and tries again in the morning.

## How an animal chooses

It weighs the energy of the next six steps, and guesses at the rest from how far off and how high its goal is. It also has habits: it prefers trodden ground, dislikes turning sharply twice in a row, and grows uneasy far from the straight line to its goal. Those set the length of a zigzag's legs. Where it's getting nowhere, its herd learns to avoid the place for the rest of that trip.

## The code

It's all in site/src.

- rules/ has the soil, the ledges, energy and stepping, in whole numbers, with their claims. Each animal has a track of its footfalls that exists only in proofs, and the types that hold it claim that their methods only add to it.
- life/ has what the animals decide, and the mountain's shape. Start with pasture.stet and looking.stet. call.stet has the way to a called spot.
- diary/ has the pages, going back, and the layout of a save. saved/, at the project's top, records the types that a save holds, so run `stet accept` after changing one.
- picture/ draws it, starting from scene.stet. It's a flat picture in layers, with no images.
- world.stet joins those to the viewer's hand, pointing.stet reads the mouse and fingers, crosshair.stet reads the keys, and app.stet is the page. timeline.stet and chart.stet are the open diary, keeping.stet decides when to save, and standing.stet whether another tab is ahead.

The page uses Stet's look, icons, dialog, toasts, tooltips, shortcuts and extra/gestures. It leaves extra/zoomable, which would enlarge the canvas's pixels and take the drags that sculpt, and extra/undo, which can't look at a step before taking it, or drop just the later ones. It leaves extra/data_table too, since a page's figures are two lines like the field notes', with nothing to sort or select.
