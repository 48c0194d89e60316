# Reviews

## 2027-01-09, of 1f4390e

**No bug found.**

### What was tried

All but the last of these used the built site in Chromium. No other browser was tried.

- 60 random notebooks on the three cores, with repeats, mistakes and both ends of an axis, against a separate model. The errors, the steps named, the three fabrics and how far they moved all agreed.
- Double clicks and taps, held keys, a drag that leaves the stage, a click on each of the 90 grains, odd slice numbers, Undo and measuring again.
- Two tabs, a change of slice while "Erase?" is open, a killed browser, full storage, saved text that's cut short, and 20,000 readings.
- Scrolling a table of 90 grains at widths from 320 to 1280, sorting it, and the download.
- In the rules: a student who leaves step 1 at 0 and then goes by the meter ends on target, for every lean and every such turn. Every whole slice of flowing ice is a girdle, and of deep ice a cluster, but for 12 deep slices by area, such as 95.

### For the owner to decide

Each of these was seen, and could mislead a student or cost them work. None is counted as a bug, since it's documented or could fairly be wanted. Grains are on young slice 1, unless it says otherwise.

1. **Undo can take a reading from a slice that wasn't on show.** On slice 2, type 1 in the Slice box without pressing Enter, and click "Undo last reading". The one click changes the slice and takes off slice 1's last reading. There's no redo.
2. **Full storage is reported only once.** After "Your changes couldn't be saved on this device" was dismissed, three more readings went on the plot with no warning. A reload lost them.
3. **A very poor turn goes unnamed if the axis is recorded upright.** Grain 19 is 313°, 84°. Leave step 1 at a turn of 0, with the meter at 72, then answer "It stays dark", "It's dark" and "It's black". The row says "Lean out by 84°", and only step 3 is named. That's the ticket's rule.
4. **A turn that read 0 can be blamed.** Grain 41 of flowing slice 1 is 9°, 5°. A turn of 84 reads 0, and with a tilt of −12 and "It's black" the debrief says "Turn until the meter reads 0". README.md gives this limit.
5. **The figures can look at odds with their row.** Grain 47 is 57°, 59°. Recorded at 247°, 59°, it has "Bearing out by 10°, lean by 62°" beside two equal leans, where the ticket's words give 170° and 0°. README.md gives this rule, of the nearer end, but its open question doesn't ask about it. That question's own case, 17°, 8° on grain 27, is as it describes.
6. **Saved text that's cut short empties every slice's notebook.** The page says so, and keeps the text, but a student has no way to get it back. README.md gives this limit.
7. **An arrow key can open the debrief in mid-measurement.** Click the Bench tab, press N and then →. The tab still has the focus, so the debrief opens, with the true axes, and the stage doesn't turn.
8. **A small phone on its side can't show the meter and the slider together.** At 667 × 375, the pinned stage takes 240 pixels of the height.

## 2027-01-09, a second review, of 6a33a74

**One small bug.** It loses no reading, and marks none wrongly.

### The bug

**A double click on "Measure again" can start a measurement of a different grain.**

- **Input:** in a window of 1024 × 768, on young slice 1, record any reading for each of grains 1 to 12. Open the debrief, scroll until the row of grain 5 is about halfway down the window, and double-click its "Measure again".
- **The right answer:** step 1 for grain 5, as one click gives. That's the grain that the button names, and the student chose no other.
- **What it did:** the bench opened at step 1 for grain 44. Only the coach's small heading and the outline show the change. A student who carries on adds a grain that they didn't choose, and the reading that they meant to put right still stands.
- **How often:** the grain depends on the row's height in the window. With the page scrolled to its end, 5 of the 12 rows gave a wrong grain, and 4 did with a double tap. It also happened at 900 × 700 and 1080 × 810. It never did at widths of 390, 768, 820, 1140, 1180 or 1366.

### What was tried

All but the last of these used the built site in Chromium. No other browser was tried.

- About 1,000 random keys, drags, two-finger touches and changes of screen or core, often while the stage or the tutor was moving, and some on a slowed processor. At 240 stops, the drawn pose, all 90 colors, the meter and the sliders agreed with a copy of the light's formulas in another language, and the tutor named only answers that were on offer.
- What each of the coach's buttons leaves under a second click, at eight window sizes. The plot's answer for step 4 can move in under step 3's "It's dark", but a double click didn't record it.
- Enter held on Undo, keys while "Erase?" is open, keys with Ctrl, Alt or Caps Lock, and keys after the focused button has gone.
- A tab that's frozen, or left and brought back by the browser's Back, while another tab records or changes the slice. Storage that's blocked, cleared while the page is open, or full and then freed. A killed browser after Undo and after Erase, and erasing an earlier version's notebook. Nothing was lost without a warning, and nothing came back.
- Printing, high-contrast colors, and windows as small as a zoomed browser's.
- The outlines of all 2,997 slices. None crosses itself, and each grain's dot is inside that grain and no other.

### For the owner to decide

Each of these was seen, and none is counted as a bug. Grains are on young slice 1. The numbers go on from the first review's.

9. **A printed debrief can be unreadable.** With "Background graphics" on, the headings and both tables' figures are black on dark blue. With it off, the text can be read, but the three bars and the keys' colors are gone. High-contrast mode loses those too, and the meter's swatch and bar. Nothing promises either.
10. **Enter can undo a reading unasked.** Click "Undo last reading", press N to pick a grain, and then press Enter, as if to answer. Undo still has the focus, so a second reading goes, and there's no redo. Likewise, while the Core menu has the focus, N does nothing, and → or D changes the core.
11. **Zoomed far in, the coach can't be seen.** At 455 × 217, which is about a small laptop at 300%, pick a grain. The pinned stage then covers the meter and all of the coach's buttons, however the page is scrolled. This is a worse form of case 8.
12. **Very uneven bars can be called near enough.** Grains 28, 32, 42, 49 and 69 give bars of 0, 0 and 5. The seven largest with the five smallest give 5, 0 and 7, and the whole middle third gives 0, 30 and 0. Each is told "A fair pick would end each bar near its tick, and yours isn't far enough off to call a habit". README.md says that the finding goes by the average rank.
13. **"Pick the next grain" starts again at grain 1 after each reading.** Measure grain 5 and press N, and it's grain 1, not 6. A student who presses N once each time keeps replacing grain 1's reading.
14. **The tutor's help can go uncounted.** Press N, then S for "Show me", and then N and P to come back to the grain. The stage is still at the tutor's turn, but the reading is saved as unhelped.
