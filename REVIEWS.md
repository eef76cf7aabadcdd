# Reviews

## 2027-01-08, at 1e49854

Two small bugs, both in which drags make a call. I found no panic, no good save that was refused, and no break of the spec's three rules as README.md words them.

Both bugs were seen in Chromium. They start on the first mountain, paused 46 seconds after the first sunrise, with Watch, in a window of 960 × 588. Pixels are from the picture's top left corner.

### Bugs

1. **A drag from a vicuña's head carries off the spring beside it.**
   - **Input.** Press at (799, 469), on the head of the bachelor who stands upright at the rightmost pool's left edge. His head is over grass, about two meters of the picture clear of the water. Drag to (600, 500), and let go. Mouse and finger do the same.
   - **Right answer.** He's called, and the spring stays. The ticket says that a drag from a vicuña calls it. README.md says that from 2 to 4 meters off a pool's middle, a press takes the spring "unless it's right on an animal". This one is 3.9 meters off, and on the animal.
   - **What it did.** Nobody was called. The spring moved 28 meters, from (108, 61) to (80, 62.9), and that was saved. Undo puts it back. The same drag from his body, at (790, 479), calls him. A mouse is warned by the ring, but a finger has no ring until it's down.
2. **A second finger doesn't cancel a call if it lands on the field notes.**
   - **Input.** Put a finger on the bachelor at (759, 493), and drag it to (400, 500). Put a second finger on the field notes, just below the picture and the valley floor. Lift them, in either order.
   - **Right answer.** Nobody is called. The ticket says that "putting down a second finger calls nobody", and README.md says so of any "drag that a second finger joins".
   - **What it did.** He was called to (53.3, 61.8), and that was saved. With the second finger on the picture, nobody is called.

### For the owner to decide

I tried each of these. README.md allows them or they look deliberate, but they could hurt a viewer.

1. **An old tab wipes out newer work, with no warning.** I left one tab paused on day 1. In a second, I made a ridge and played to day 4, and closed it. Just showing the first tab and hiding it again took the save from four pages to one. That's "the last to save wins whole". Should a tab in which nothing has happened save over a newer mountain?
2. **A save that can't be read just now is called damaged, and is then replaced.** With a fake store that finds the file but can't give its bytes, the page showed the notice of damage, and saved a fresh mountain when it was hidden. A save that the browser refuses outright is kept. I couldn't make a real browser fail in this way. A damaged save gets the same notice and no copy is kept, so by README.md a rollback to the page from before calls would cost every viewer's mountain. I didn't try a rollback.
3. **A drag from an animal's body moves the spring, if the body is drawn within 2 meters of a pool's middle.** That includes one that stands on dry ground in front of the pool, as at (353, 501) in the scene above. It happened in 10 of 226 drags from the middle of an adult that was grazing or drinking.
4. **An animal that's still walking to its place in the bed can't be called.** It counts as asleep for up to two seconds before it stops.
5. **Half a step can be steeper than the limit,** on a call too. On the untouched first mountain that was so for 37 of 804 called steps, by up to 1.09 times the limit.
6. **An animal can drink from well below its pool.** With springs on hills that I raised, it was up to 2.2 meters below.

### What I tried that held

- 720 calls of up to 45 meters, on 60 untouched mountains. 648 arrived in time, no mother had to wait for her calf, and everyone drank and got home the next day.
- 1,000 calls of up to 12 meters, on days 8 to 40 of the first mountain. All but two arrived, and those ended within 2 meters.
- Every adult called toward the crags or the map's edges all day, on 24 mountains. From the third day, all drank and got home again.
- Four days of random calls and spring moves on 25 mountains, half of them also under the brush. Each was saved and read back every second, was never refused, and took the same steps as the original.
- In Chromium: a call replaced and a stroke made during a call, and then both undone; carrying on twice from one page, with a stroke between; and two sunrises that matched a run outside the browser byte for byte.
- On the page: Escape, D and Undo under dialogs; calling a watched animal; letting go on the field notes; losing the GPU during a drag; a phone's window; and 60 random steps.

I didn't try a real GPU or touch screen, a hundred days of weather, or the point that traps a calf once in 600 tries.
