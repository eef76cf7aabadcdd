# Switchbacks Without a Surveyor

This is a mountainside in the Andes, for anyone who'd like to watch mountain paths come about. Four herds of vicuñas sleep on high ground and come down each day to the nearest spring. Their hooves cut ledges that make the same slant cheaper for those behind, so they wear hairpins into the slope, and the weather takes back any that aren't used. You can reshape the ground, move the springs and call the animals.

It's a web page, written in Stet, and it needs a browser that has WebGPU.

    stet run     # serves it at http://127.0.0.1:8080
    stet test    # runs the tests, some of them in Chromium
    stet prove   # proves the claims

## An example

1. Run `stet run`, and open http://127.0.0.1:8080. A first visit always gets the same mountain. If you've been before, use a private window.
2. A day lasts two minutes, so click **16×**. Pause as soon as the field notes below the picture say "Day 4". The mothers have worn long cream zigzags, and the bachelors steeper red ones. The notes read "Mothers: 124 m at 19%, 8 hairpins" and "Bachelors: 81 m at 30%, 5 hairpins".
3. **Raise** is already chosen. Drag across the middle of the slope from one side to the other, three times, to raise a ridge. Click **16×** again, and pause on day 5.
4. Press **D** to open the diary. Its last page reports "Day 4, when you changed the mountain", and the left arrow turns back. A mother spent the energy of walking 568 m on day 1, and only 500 m on day 3, once there were trails. What day 4 cost her depends on your ridge.

## What's proved

These hold for any ground and any step. The ground is a grid of cells, half a meter apart, and a unit of soil is a millimeter of one cell's height. A step's slant is the line that it follows on the map, in either direction. A *change* is a stroke of the brush, a spring drag or a call, and *going back* is Undo or carrying on from a page of the diary.

- **No animal ever takes a step steeper than its limit, and a mother keeps to her calf's.** A step is a meter long, or up to two millimeters more, and is judged by the heights of its two ends as it's taken. Any step that's within the limit and on the map is allowed. A refused step changes nothing.
- **Animals move only by those steps.** Unless the whole world is replaced, by a new mountain, going back or a reload, neither time nor the viewer adds or drops an animal, changes its limit, or puts it anywhere that it didn't walk to. A mother's step doesn't move her calf, nor the calf's its mother. An adult takes one step at a time, once its drawing reports that it has caught up.
- **The height of any place is a blend of the four cells around it,** weighted by how near each is. It's never above them all, or below them all.
- **A step's cost depends on its rise, and on the ledges under its middle and its end.** It then wears just those ledges. A hoof widens a ledge by up to 12 millimeters, and cuts a unit of soil for every 6. It cuts less only where the loose soil would pile up higher than the cut.
- **Soil that's cut from a ledge lands just below it, unit for unit.** It goes to the lowest of the four cells that touch the cut, and no other cell's height or ledge changes. What the weather crumbles lands in the same way, and it only crumbles a cell that juts out. However much time passes, the mountain's total is the same. The brush does add and remove soil.
- **Climbing costs more energy than descending the same height gives back,** on any footing. No step is free. A walk that climbs and ends at the height where it began costs more than as many level steps on the same footing.
- **A ledge makes steps along its slant cheaper,** and the wider it is, the cheaper. It helps other slants less, and not at all from 45 degrees off. A hoof never leaves a ledge worse for the next step on the hoof's slant. It leaves it better on fresh ground, and along a ledge that can still widen.
- **Raising or lowering a cell with the brush buries its ledge,** by as much in two small moves the same way as in one large one. Soil that hooves or the weather move buries nothing.
- **A call reaches just the animal that's called,** moves nobody by itself, and marks the day. Calling an animal that's asleep, or calling once stragglers have lain down, changes nothing. Only calling makes a call, moves its spot or gives it more time, though going back can bring one back.
- **A call is over after 15 seconds, or when stragglers lie down.** While it lasts, the animal doesn't eat, drink or lie down. It gives up early only within a meter of the spot, or in the last hundredth of a second.
- **Nothing alters a page of the diary.** Each sunrise adds one, and time drops none until there are 31. Only a new mountain replaces the opening.
- **Looking through the diary changes neither the present nor any page,** whatever time passes or is asked for, short of carrying on or a new mountain.
- **Going back gives exactly the world that was kept.** Carrying on makes a page the present, and keeps just the pages up to that one, and nothing later to undo. Undo returns the whole world to just before the latest change, and drops a page only when the viewer's request allows that.

The rules of steepness, soil and energy also hold in a world that's read from a save, from then on. No proof rules out a crash or a freeze. Indexes and sums that the compiler can't show to be safe are checked as the page runs.

## What's only tested

These are tested on a few mountains, and not proved. Nor are the rules in the later sections.

- **That the proved parts are used rightly.** A step wears the mountain itself and not a copy, every animal gets each tick with the right time of day, the weather comes as often as it should, and nothing else sculpts, calls or replaces the diary. Each animal is drawn within a quarter of a meter of its step, at a proper speed.
- **The page's own code,** which opens the mountain, passes on the viewer's requests, asks before going back, and saves. The same goes for where one change ends and the next begins, which pages Undo drops, and whether a save gives back the world that was saved.
- **What the animals choose.** They go straight down an easy slope, zigzag on a steep one, and get round a wall. Those who come later spend less, and mothers' routes are longer and gentler than bachelors'. Every mother starts with a calf. Everyone drinks each day and sleeps high up. Calves keep up, herds follow a spring that's moved, and they leave a bed that's dug away.
- **The ground.** The 48 headings are evenly spaced, and a brush that's held still in the middle of an even slope leaves no hill or pit too pointed for a calf.
- **The picture.** The scenery, trails, animals, springs, sight lines and a call's line and flag are drawn where they belong, beside the right figures. A cliff's trails are bright lines on dark rock, and no panel hides the moon or a spring, in ten sizes of window.

The tests read a few pixels from a software GPU, and nobody has measured the frame rate on a real one. The right button, most pinches, and saves that overlap are tested without a browser. No test leaves the window during a drag. That a write is all or nothing is the browser's promise.

## The tools

- **Raise, Lower and Smooth** shape the ground as you drag. Drag a spring with any tool to move it. Only a drag does.
- **Watch** follows the animal that you pick, or a calf's mother, and shows the steps that are too steep for it, the ways that it's weighing, and its choice.
- Scroll or pinch to zoom, and drag with two fingers or the right button to look around. Neither changes the mountain.
- The keyboard can do all that the mouse does. Tab to the mountain. The arrows move a crosshair, and look around at the window's edge. Space clicks, or drags while it's held, and + and - zoom.
- The toolbar pauses or hurries the days, undoes a change, opens the diary, makes a new mountain, and opens a guide that lists the keys.
- Time passes in ticks of a twenty-fifth of a second, whatever the pace or the frame rate. So a world that's restored and left alone repeats the same steps.

## Calling

- **With Watch, drag from a vicuña and let go on the ground.** It walks straight there, and a flag marks the spot. Once it's within a meter, it takes up its day from there. A drag from a calf calls its mother, who still waits if her calf is lost. Letting go in the sky or outside the picture calls nobody.
- **Its limit outranks walking straight.** It goes straight as far as it can, with sidesteps of up to 70 cm, and then finds its own way, as it does to water, until the rest is clear. It may not get there.
- A new call to the same animal replaces the last, and several animals may each have one.
- It goes at a walk, even if it was trotting because it was late. Afterward it eats back what it spent, as on any trip. If the call ends after sunset, it turns for home, thirsty or not.
- Its steps cost energy and wear ledges, and count in its route if it's on the way to water.

## The diary

- **Pages.** It records the whole world when a mountain opens and at each sunrise, and keeps the opening and the latest 30 sunrises. While it's open, the tools and the pace can't be used. Play shows two pages a second, and starts over if it's pressed on the last.
- **Figures.** A sunrise's page reports the day just ended. A route is averaged over those who drank that day, whereas the field notes go by each animal's latest route to water, on whatever day. Energy is averaged over all the adults, as meters of level, well-worn path. A mother who goes thirsty, or never gets home, counts as two. Home is within 3.5 meters of the herd's bed. The chart marks the days with a change.
- **Carry on from here** asks first. A change from before that page can still be undone.
- **Undo** goes up to ten changes deep. It asks only if it would drop a page, and does nothing during a drag or in the diary. It drops just the later pages, and doesn't bring back one that had grown too old. The clouds drift on, and there's no redo.

## Saving

Here an *edit* is a change, a going back or a new mountain.

- The browser keeps the present and the diary at each sunrise, after each edit, and when the tab is hidden. The next visit opens there, at 1×, with nothing to undo. So reloading or closing loses the time since the latest save, but no edit.
- The browser asks before leaving only while an edit is unsaved. If storage is full or refused, the page says so and carries on.
- A save is one file, of about 6.5 MB for a full diary, so one that's interrupted leaves the previous one.
- **A tab never replaces another tab's newer save unless the viewer makes an edit in it.** A tab is behind once another has saved since it last opened or saved, even if that one was only hidden. It carries on, but saves nothing at sunrise or when it's hidden, and says so. A reload opens the newer save. A lone tab is never behind.
- An edit in a tab that's behind replaces the save whole, and the tab then saves as usual. If storage is full, it tries again at each save that's due, until another tab saves again.
- If two tabs save at the same moment, either may win, and the other is then behind. If the browser won't say whose save it holds, a tab saves only an edit, and otherwise says that it isn't saved.
- A save that's damaged, or breaks the mountain's rules, is refused whole, with a notice, and a fresh mountain opens. If the browser won't hand over a save at all, there may still be a good one, so that visit saves nothing and says so.
- A save from before there were calls still opens. A page from then would take a newer save for damaged.

## Pressing and dragging

- **With Watch, a press on any part of an animal or her calf, as it's drawn, takes her.** Where animals overlap, it's the one in front, for a click too. Within 2 meters of a pool's middle, a press always takes the spring. A ring shows which it will be, and stays on what's held.
- A press that just misses takes an animal from up to 3 meters off its body's middle. Within 4 meters of a pool's middle that's only 1.2, and otherwise it takes the spring.
- The brush works, and a spring is carried, only while the left button, one finger or Space is held. A drag does nothing while the GPU is away.
- **A drag is cut off** by a second finger or button, by hiding the tab or leaving the window, and by finding that its button is no longer held. A stroke keeps what it has done, a spring stays where it was last carried, and nobody is called.
- After a second finger or button, the mountain is left alone until they're all up, though the picture can still be moved. After the others, Undo works at once.
- A first finger waits 0.15 seconds for a second, and then uses the tool. A second finger counts only if it lands on the picture.
- Two fingers let go of a watched animal once they've dragged by 40 pixels or more, and so does the one that's left from a pinch.

## Limits

- **Nothing judges the ground between a step's two ends.** So an animal may step over a bump or a rut, and half of a step may be steeper than its limit.
- **Arriving isn't promised.** On a badly broken mountain, an animal may give up on water for the day, or sleep where night finds it. It comes to no harm, and tries again in the morning.
- **The brush never refuses.** Repeated strokes, or one at the map's edge, can rarely leave a point that a calf can't step off until the weather frees it.
- **Every brush smooths a little,** so Raise can blunt a sharp peak.
- **Drinking distance ignores height.** It's 3.5 meters on the map, so on a steep hill an animal may drink from almost four meters below the pool.
- **The crags weather** as soil does, and the peaks are rounded by the hundredth day.

## How an animal chooses

It weighs the energy of the next six steps, and guesses at the rest from how far off and how high its goal is. It also has habits: it prefers trodden ground, dislikes turning sharply twice in a row, and grows uneasy far from the straight line to its goal. Those set the length of a zigzag's legs. Where it's getting nowhere, its herd learns to avoid the place for the rest of that trip.

## The code

It's all in site/src.

- rules/ has the soil, the ledges, energy and stepping, in whole numbers, with their claims. Each animal has a track of its footfalls that exists only in proofs, and the types that hold it claim that their methods only add to it.
- life/ has what the animals decide, and the mountain's shape. Start with pasture.stet and looking.stet. call.stet has the way to a called spot.
- diary/ has the pages, going back, and the layout of a save. saved/, at the project's top, records the types that a save holds, so run `stet accept` after changing one.
- picture/ draws it, starting from scene.stet. It's flat layers, with no images.
- world.stet joins those to the viewer. picking.stet says which animal or spring is under the pointer, hand.stet what a drag does to it, and watching.stet what's shown of an animal that's watched.
- app.stet is the page. It gives the world what's queued in requests.stet, by the canvas in stage.stet and the commands in controls.stet. pointing.stet and crosshair.stet read the canvas's events. toolbar.stet has the buttons, questions.stet two dialogs, and report.stet the field notes. timeline.stet and chart.stet are the open diary.
- keeper.stet has the rules of saving, keeping.stet carries them out, and shelf.stet is the browser's storage.
- Tests are filed by subject, and testing/ has the helpers that they share. example.tests runs the example above.

The page uses Stet's look, icons, dialog, toasts, tooltips, shortcuts and extra/gestures. It leaves extra/zoomable, which would enlarge the canvas's pixels and take the drags that sculpt, and extra/undo, which can't look at a step before taking it, or drop just the later ones. It leaves extra/data_table too, since a page's figures are two lines like the field notes', with nothing to sort or select.
