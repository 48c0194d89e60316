# Reviews

## 2027-01-09, of 1f4390e

**No bug found.**

### What was tried

All but the last of these used the built site in Chromium. No other browser was tried.

- 60 random notebooks on the three cores, with repeats, mistakes and both ends of an axis, against a separate model. The errors, the steps named, the three fabrics and how far they moved all agreed.
- Double clicks and taps, held keys, a drag that leaves the stage, a click on each of the 90 grains, odd slice numbers, Undo and measuring again.
- Two tabs, a change of slice while "Erase?" is open, a killed browser, full storage, saved text that's cut short, and 20,000 readings.
- Scrolling a table of 90 grains at widths from 320 to 1280, sorting it, and the download.
- In the rules: a student who leaves step 1 at 0 and then goes by the meter ends on target, for every lean and every such turn. Every whole slice of flowing ice is a girdle, and of deep ice a cluster, but for 12 deep slices by area, such as 95.

### For the owner to decide

Each of these was seen, and could mislead a student or cost them work. None is counted as a bug, since it's documented or could fairly be wanted. Grains are on young slice 1, unless it says otherwise.

1. **Undo can take a reading from a slice that wasn't on show.** On slice 2, type 1 in the Slice box without pressing Enter, and click "Undo last reading". The one click changes the slice and takes off slice 1's last reading. There's no redo.
2. **Full storage is reported only once.** After "Your changes couldn't be saved on this device" was dismissed, three more readings went on the plot with no warning. A reload lost them.
3. **A very poor turn goes unnamed if the axis is recorded upright.** Grain 19 is 313°, 84°. Leave step 1 at a turn of 0, with the meter at 72, then answer "It stays dark", "It's dark" and "It's black". The row says "Lean out by 84°", and only step 3 is named. That's the ticket's rule.
4. **A turn that read 0 can be blamed.** Grain 41 of flowing slice 1 is 9°, 5°. A turn of 84 reads 0, and with a tilt of −12 and "It's black" the debrief says "Turn until the meter reads 0". README.md gives this limit.
5. **The figures can look at odds with their row.** Grain 47 is 57°, 59°. Recorded at 247°, 59°, it has "Bearing out by 10°, lean by 62°" beside two equal leans, where the ticket's words give 170° and 0°. README.md gives this rule, of the nearer end, but its open question doesn't ask about it. That question's own case, 17°, 8° on grain 27, is as it describes.
6. **Saved text that's cut short empties every slice's notebook.** The page says so, and keeps the text, but a student has no way to get it back. README.md gives this limit.
7. **An arrow key can open the debrief in mid-measurement.** Click the Bench tab, press N and then →. The tab still has the focus, so the debrief opens, with the true axes, and the stage doesn't turn.
8. **A small phone on its side can't show the meter and the slider together.** At 667 × 375, the pinned stage takes 240 pixels of the height.
