# Reviews

Each tells of the commit that it names. Their bugs have since been fixed, or are among README.md's limits.

## 2027-01-08, at 1e49854

Two small bugs, both in which drags make a call. I found no panic, no good save that was refused, and no break of the spec's three rules as README.md words them.

Both bugs were seen in Chromium. They start on the first mountain, paused 46 seconds after the first sunrise, with Watch, in a window of 960 × 588. Pixels are from the picture's top left corner.

### Bugs

1. **A drag from a vicuña's head carries off the spring beside it.**
   - **Input.** Press at (799, 469), on the head of the bachelor who stands upright at the rightmost pool's left edge. His head is over grass, about two meters of the picture clear of the water. Drag to (600, 500), and let go. Mouse and finger do the same.
   - **Right answer.** He's called, and the spring stays. The ticket says that a drag from a vicuña calls it. README.md says that from 2 to 4 meters off a pool's middle, a press takes the spring "unless it's right on an animal". This one is 3.9 meters off, and on the animal.
   - **What it did.** Nobody was called. The spring moved 28 meters, from (108, 61) to (80, 62.9), and that was saved. Undo puts it back. The same drag from his body, at (790, 479), calls him. A mouse is warned by the ring, but a finger has no ring until it's down.
2. **A second finger doesn't cancel a call if it lands on the field notes.**
   - **Input.** Put a finger on the bachelor at (759, 493), and drag it to (400, 500). Put a second finger on the field notes, just below the picture and the valley floor. Lift them, in either order.
   - **Right answer.** Nobody is called. The ticket says that "putting down a second finger calls nobody", and README.md says so of any "drag that a second finger joins".
   - **What it did.** He was called to (53.3, 61.8), and that was saved. With the second finger on the picture, nobody is called.

### For the owner to decide

I tried each of these. README.md allows them or they look deliberate, but they could hurt a viewer.

1. **An old tab wipes out newer work, with no warning.** I left one tab paused on day 1. In a second, I made a ridge and played to day 4, and closed it. Just showing the first tab and hiding it again took the save from four pages to one. That's "the last to save wins whole". Should a tab in which nothing has happened save over a newer mountain?
2. **A save that can't be read just now is called damaged, and is then replaced.** With a fake store that finds the file but can't give its bytes, the page showed the notice of damage, and saved a fresh mountain when it was hidden. A save that the browser refuses outright is kept. I couldn't make a real browser fail in this way. A damaged save gets the same notice and no copy is kept, so by README.md a rollback to the page from before calls would cost every viewer's mountain. I didn't try a rollback.
3. **A drag from an animal's body moves the spring, if the body is drawn within 2 meters of a pool's middle.** That includes one that stands on dry ground in front of the pool, as at (353, 501) in the scene above. It happened in 10 of 226 drags from the middle of an adult that was grazing or drinking.
4. **An animal that's still walking to its place in the bed can't be called.** It counts as asleep for up to two seconds before it stops.
5. **Half a step can be steeper than the limit,** on a call too. On the untouched first mountain that was so for 37 of 804 called steps, by up to 1.09 times the limit.
6. **An animal can drink from well below its pool.** With springs on hills that I raised, it was up to 2.2 meters below.

### What I tried that held

- 720 calls of up to 45 meters, on 60 untouched mountains. 648 arrived in time, no mother had to wait for her calf, and everyone drank and got home the next day.
- 1,000 calls of up to 12 meters, on days 8 to 40 of the first mountain. All but two arrived, and those ended within 2 meters.
- Every adult called toward the crags or the map's edges all day, on 24 mountains. From the third day, all drank and got home again.
- Four days of random calls and spring moves on 25 mountains, half of them also under the brush. Each was saved and read back every second, was never refused, and took the same steps as the original.
- In Chromium: a call replaced and a stroke made during a call, and then both undone; carrying on twice from one page, with a stroke between; and two sunrises that matched a run outside the browser byte for byte.
- On the page: Escape, D and Undo under dialogs; calling a watched animal; letting go on the field notes; losing the GPU during a drag; a phone's window; and 60 random steps.

I didn't try a real GPU or touch screen, a hundred days of weather, or the point that traps a calf once in 600 tries.

## 2027-01-08, a second look, at 1cfe173

Three small bugs, all in how the mouse and fingers are read. I found no panic, no good save that was refused, and no wrong figure. I looked where the review above didn't: at long runs, every mountain, the brush, real storage, and input that a test's browser can't send.

The bugs were seen in the built page, in Chromium, with input sent through its DevTools protocol. They start on the first mountain, paused just after it opens, in a window of 960 × 588. Pixels are from the picture's top left corner.

### Bugs

1. **The brush sticks down if the button is let go in another tab, and Undo then doesn't work.**
   - **Input.** With Raise, press at (300, 350). Switch to another tab with the button still down, let go there, and switch back. Move the mouse to (800, 350) with no button held. Then press Ctrl+Z, and click Undo.
   - **Right answer.** The stroke is over, moving the mouse changes nothing, and Undo takes the stroke back. README.md says that the tools shape the ground "as you drag". Commit 078a2fc calls the same thing a bug when the GPU is away.
   - **What it did.** The brush went on working wherever the mouse hovered, until it left the picture. It raised a ridge from 34 to 112 meters across and up to 3.9 meters high, and that was saved. Ctrl+Z did nothing. Undo then looked enabled, but two clicks on it did nothing either. It worked again only after a click on the mountain.
2. **A drag with the right button sculpts, if it took over from the left.**
   - **Input.** With Raise, press the left button at (300, 350). Press the right, and let go of the left. Drag to (700, 350) with only the right held, and let go.
   - **Right answer.** The stroke ends at (300, 350). README.md says that "two fingers and the right button move the picture and leave the mountain alone".
   - **What it did.** It raised a ridge all the way, from 36 to 97 meters across and up to 3.3 meters high, and that was saved. Undo takes it back. A drag that begins with the right button leaves no mark.
3. **A pinch lets go of the watched animal if the last finger slips by a pixel as it lifts.**
   - **Input.** With Watch, tap the mother at (600, 258). Put two fingers at (380, 400) and (580, 400), and spread each by 50 pixels. Lift the right one, move the left by one pixel, and lift it.
   - **Right answer.** She's still watched. README.md says that "two fingers let go of a watched animal once they've dragged by 40 pixels", and a test is named "a pinch keeps hold of the animal that's watched". Real fingers seldom lift together without moving.
   - **What it did.** She was no longer watched, and her caption gave way to Watch's hint. Without that one pixel, she's kept.

### For the owner to decide

1. **Raise lowers the tallest peak.** Two seconds of it at (629, 78) took the top from 41.7 meters to 39.2, and filled in its flanks. The code says that every brush smooths a little, but README.md and the guide don't.
2. **A still press draws a ridge, just after watching an animal.** Choosing a brush zooms back out, and the ground slides under it meanwhile. Half a second after pressing R, a still press at (200, 400) raised 28 meters of hillside. It ordinarily raises 12.
3. **One hill at a spring can upset a herd for weeks.** In 3 of 333 tries at holding a brush beside a mother, some mothers went thirsty or never got home on each of the next 20 days. All three were 4 to 6 seconds of Raise on the leftmost pool, run outside the browser. README.md allows that "on a badly broken mountain", but the guide suggests a hill with a spring on top.
4. **Reloading or closing the tab doesn't save, though hiding it does.** Day 3's evening came back as its morning, with no question asked. No change was lost, only the time since the latest save.
5. **Holding Ctrl+Z undoes one change after another,** and there's no redo. One held press took back all four of my strokes.
6. **A rollback does cost the mountain,** as the review above expected. The page from ebfcf9c called today's save damaged, and had replaced it by the next sunrise.

### What I tried that held

- All 1,000 mountains that New mountain can give, for three days each. Everyone drank and got home.
- The first mountain, untouched, for 2,500 days. Nobody went thirsty, and each sunrise's world could be saved and read back. On 11 days, the first of them day 222, one or two mothers didn't get home.
- Twelve strokes around the mothers, on each of 297 mountains. No adult was stuck the next day.
- In Chromium, 100 days at 16×. The script's memory stayed near 60 MB and the browser's profile at 15 MB, the diary had its 31 pages, and the save reopened.
- A real save from the page at ebfcf9c, on day 3 with a ridge and a moved spring. It opened with no notice, the same figures and its three pages.
- Real storage: a quota that's used up and then freed, the site's data cleared during a visit, a save's file cut short, eight quick strokes, a reload straight after a stroke, and leaving and coming Back.
- All four springs in one corner, and all four on one hill. Everyone drank, and the field notes agreed with the diary.
- A drag with the right button alone, D during a stroke, a held Enter on New mountain, fingers on the same spot, three fingers, and the diary on a phone, upright and sideways.

I didn't try a real GPU, mouse or touch screen, or any browser but Chromium.
