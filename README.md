# Ice Fabric Lab

A pretend slice of polar ice between crossed polarizing filters. Turn and tilt it to find which way each crystal's axis points, as students do on a real stage. It's a web page with no server, written in Stet, whose pages are experimental.

    stet run --watch    # serves it at http://127.0.0.1:8080, and needs Node 22.15 or later
    stet test --scripts # some of the tests need Chromium
    stet prove
    stet release        # writes the site to site/dist

## Using it

Drag the slice round, click a grain, and follow the coach:

1. Turn until the grain is dark, and the meter reads 0. That leaves two directions, a quarter turn apart.
2. Tilt. Whether the grain stays dark tells you which of them is right.
3. Tilt until it's dark again, which gives the axis's slope.
4. Say whether it's black or shines. The axis then goes on the circular plot.

**Leave step 1 with the meter at 0,** and tilt fully each way. Then any reading above "Dark", even "Dim", counts as lighting up, and the coach says so. If you left it above 0, a faint glow can come in either direction, so step 2 gives that number and tells you to go back. The warning goes by the meter alone. It blocks nothing, and doesn't count as the tutor's help.

That rule is for axes that lean by 5° to 85°. One that's more nearly upright reads 0 over a range of turns, so it may glow faintly in either direction, or in neither, with no warning.

**Back** takes back the last answer, with the quarter turn that "It lights up" gives the stage. How far you tilted in step 2 still counts in the debrief, unless you go back to step 1.

**Show me** does the moving for any step. If the tutor advises "It stays dark" while the meter reads above "Dark", it says why: step 1 was left above 0, or else the axis is so nearly upright that either line will do. While its advice shows in step 2, the line about a faint glow is hidden.

**N and P** pick the next and the previous grain, wrapping round. With no grain picked, they go on from the grain of this notebook's last reading. With an empty notebook, they pick 1 and 90.

**A key that picks a grain** moves the focus to the slice, so that Enter, Space and the arrows don't act on whatever was clicked before. The bench's other keys do so too, if a button outside the coach has the focus. Tab still reaches every control.

After a dozen grains, open the **Debrief**, which reveals the true axes, names your mistakes, and says whether you favored large grains. **How it works** explains the optics and the fabric, and lists the keys.

There are three cores, each with 999 slices. The same core and number give everyone the same slice, so a class can share one. The browser keeps a notebook for each.

**If the notebooks' latest save has failed,** as when storage is full, every screen says so at the foot of the window, and that can't be dismissed. The readings stay on the plot and in the debrief's download. The next reading, Undo or Erase tries to save them all again, and the warning goes once that works.

## Which step was out

Under each "Off target" verdict, and no other, the debrief's table splits the error in two, as in "Bearing out by 6°, lean by 9°".

- **Lean alone.** If either axis leans by 4° or less, the whole error is given as the lean's, as in "Lean out by 8°".
- **Through upright.** If the bearings are over 90° apart and the two leans add up to 90° or less, the bearing is out by 180° less the gap, and the lean by the sum. So 17°, 8°, against a true 194°, 8°, is "Bearing out by 3°, lean by 16°".
- **Across the rim.** If the recorded axis's lower end is nearer the truth than its upper end, the figures go by that end, as the error does. So 133°, 88°, against a true 313°, 84°, is "Bearing out by 0°, lean by 8°".
- **Direct.** Otherwise the figures are the gap between the bearings, the short way round, and the gap between the leans. No lean is said to be out by over 90°.
- **The step** is step 1, the turn, if the bearing is out by 3° or more, even if the lean is further out. On a true lean of exactly 5°, that's 4° or more, since the meter still reads 0 at 3°. Otherwise it's step 3, the tilt. The debrief has a sentence for each step that has grains, with step 1 first.

Where both steps were out, only one is named.

## The fabric

From five grains on, the bench works out the ice's fabric from your plot.

- **The strengths** are the eigenvalues of the axes' orientation tensor, largest first. Each is rounded down to hundredths, and those left over go to the largest remainders, one each. A tie, to within a millionth, goes to the earlier.
- **The weighting** is "By count" or "By area". The switch is on the bench and in the debrief, holds for every slice, and is remembered. It changes nothing but the fabric.
- **The pattern** goes by the strengths as shown, a, b and c. Unless n × (a² + b² + c² − 1/3) is above 1.5, there's "No clear pattern". Otherwise it's a "Cluster" if a − b is at least 2 × (b − c), and else a "Girdle". By count, n is the number of grains. By area, it's their total area squared, over the sum of their squared areas.
- **The direction** is a cluster's main axis, the first eigenvector, or a girdle's pole, the third. The plot marks a main axis with a diamond. It marks a pole with a cross, and draws the arc at right angles to it.

The debrief gives the same for your readings, your grains' true axes and the whole slice. It says how far your measuring and your choice of grains each moved the tensor, and which to improve.

Axes that point every way pass the bar of 1.5 about one time in ten. So when a young slice as a whole shows a cluster or a girdle, the debrief says that it's by chance. The bar stays there because at 2, a third of twelve-grain picks of flowing ice would show no pattern.

## The rules that it keeps

The proofs are about the rules in site/src/rules, apart from one about Start over. Two things are only tested, for every rule below:
- That the page gives the rule the right slice, readings and answers, and shows what comes back.
- Anything that's worked out with sines and cosines, such as the light, the angle between two axes and the fabric's eigenvalues.

**Each grain keeps one true axis.**
- Checked by the compiler: other files can't change a slice's grains, and cutting one uses neither the clock nor fresh randomness.
- Only tested: that every slice comes out as it always has. Each core's first slice is listed grain by grain, and a checksum covers the axes, areas, ranks and places of all 2,997. Those tests run as native code and as JavaScript in Node. Page tests check two slices of each core in full. No browser but Chromium has been tried.

**A grain's brightness follows from that axis and the stage.**
- Checked by the compiler: one function works it out, is given nothing else, and uses neither the clock nor randomness.
- Only tested: its answers, against a second model of the two light waves that shares its color chart and its way of turning a bearing and a lean into a direction. That the page lights all 90 grains by it in each step, and that the meter is the picked grain's. That the four steps find axes of every lean up to 85° from the light alone, and that the tutor leads there from any turn that reads "Dark".

**From a meter at 0, the tilt test tells the two directions apart.** The meter stays "Dark" throughout in the right one, and rises above it at full tilt in the wrong one. That's only tested, at every turn and tilt, for each lean from 5° to 85°. It's proved that no grain leans further. The warning is only tested too.

**What the tutor says of the light agrees with the meter,** once the stage has come to rest. That's only tested, in each step, for every lean and from every turn.

**Opposite ends of an axis are the same answer.**
- Proved: two directions, in whole degrees, make the same axis exactly when they're the same or opposite. Readings that follow the two ends, half a turn apart, give the same axis, the same verdict and the same error. The error is measured from whichever end of the recorded axis gives the smaller angle. Every axis can be recorded within the stage's limits.
- Only tested: the size of that angle, against another formula, for every two leans and every gap in bearing. Where each axis goes on the plot.

**An answer that's taken back has no effect on the recorded axis.**
- Proved: "It lights up" turns the stage by a quarter, and no other answer turns it. An answer that the step doesn't offer does nothing.
- Proved: whatever picks, turns, tilts, answers, Backs and Cancels came before, answering step 4 gives a reading, and no other answer does. It's of the grain that was last picked. Its turn, its tilt and whether it's upright or flat come only from the four answers that weren't taken back.
- Proved: after an answer in step 1, 2 or 3, any turning or tilting, and Back, the bench is as it was when the answer was given. The exceptions are that step 2 comes back level, and that answering step 1 starts a new count of how far you tilted.
- Only tested: that the buttons and keys make those moves, and the lines that are drawn afterward. What a reading says of how far you tilted, and of the tutor's help.

**A grain that's measured several times appears once in the summary.**
- Proved: the summary has every measured grain exactly once, and no other, with its latest reading and a count of them all. Each row has the slice's own grain, and its verdict and error are those of that reading against that grain's true axis. It's on target just when that error is 5° or less.
- Only tested: that the plots, the table, the counts and the download show that summary.

**The debrief exposes quarter-turn mistakes, and a preference for large grains.**
- Proved: a reading that was taken within 15° of the wrong dark position is marked as a quarter turn out, unless it's on target anyway or the axis leans by 4° or less. One that was taken within 45° of the right position never is, and nor is a reading of so upright an axis.
- Proved: upright and flat are only said to be swapped if the other answer would have been within 15°. Such a swap is always named if the turn was within 45° of the right position, unless the reading is on target anyway.
- Proved: a grain's rank is the number of the slice's grains that are smaller, and the three bars count the chosen grains in each third by rank.
- Proved: size is judged from five grains on. Eight or more that all come from the largest third are always called a preference for large grains, and likewise for the smallest. Nobody is said to favor large grains unless their average rank is above the middle, or small ones unless it's below.
- Proved: the figure under that finding is the share of the other 89 grains that are smaller, averaged over the chosen grains, to the nearest percent with a half going up. It's above 50% whenever the finding is large grains, and below 50% whenever it's small ones.
- Only tested: that the meter agrees about which position is right. From a meter at 0, for leans of 5° to 85°, a student who goes by the tilt test is never marked as a quarter turn out, and one who goes against it always is, unless they're on target anyway.
- Only tested: that a student is blamed for the last step only if their answer went against the meter. An axis that's left a few degrees short of upright does shine, and the debrief then blames an earlier step.
- Only tested: the areas, the average leans, the debrief's wording, and the finding about any other choice of grains. That's a rank-sum test. It calls about one fair pick in twenty a preference for large grains, and as many a preference for small ones. Grains from the middle third alone are never called a preference.

**Each off-target grain is put down to exactly one of the two steps, in agreement with its figures.**
- Proved: a grain has figures, and is named for a step, just when it's off target. It's never named for both, and it's named for step 1 just when its figure for the bearing is 3° or more, or 4° or more on a true lean of 5°.
- Proved: a turn within 2° of right, by either end of the axis, is never blamed, and nor is one within 3° on a true lean of 5°. An off-target grain whose turn was further out is always put down to step 1, unless its true or its recorded axis leans by 4° or less. Then step 3 is named, however poor the turn was.
- Proved of the rule that splits an error: if either axis leans by 4° or less, the one figure is the whole error. Otherwise, for bearings up to 90° apart, the figures are the gaps in bearing and in lean. For bearings that are further apart, they count through upright if the leans add up to 90° or less. No lean is out by over 90°.
- Only tested: that this rule is given the row's own axes and error. The figures for bearings that are over 90° apart, where the leans add up to more than 90°. That the two figures account for the error. The table's line and the two sentences.

**A student who left step 1 with the meter at 0 is never told to turn until it reads 0.** That's only tested, on a grain of each lean, from every turn that reads 0, with every answer and tilt that can follow.

**The student's fabric comes from their latest recorded axes, and the grains' areas, alone.** It gives away no true axis, and the order of measuring, repeats and which end was followed make no difference.
- Proved: two notebooks that have the same latest axis for each grain give the same fabric, on any two slices whose grains have the same areas. By count, the areas needn't match.
- Only tested: that it's the right fabric. The eigenvalues and eigenvectors are checked against their definition, on 3,000 random sets of axes and on sets with equal strengths. The weighting, the five grains that it takes, the plot's marks, all of the debrief's comparison and its remark about young ice are tested on worked cases.

**The strengths shown are never negative, never rise from first to third, and add up to exactly 1.00.**
- Proved: that sentence, for every fabric.
- Proved of the rounding: each number is rounded down to hundredths, or is one hundredth more than that. A spare hundredth goes to the larger remainder, to within a millionth, and to the earlier in an exact tie.
- Proved of the rule for patterns: it tells a cluster from a girdle as "The fabric" says.
- Checked on every call: that the numbers to be rounded are from 0 to 1, in order, and add up to 1, to within two trillionths.
- Only tested: that those numbers are the fabric's eigenvalues, and that the pattern goes by the strengths shown. That a tie to within a millionth goes to the earlier too. Whether a pattern is clear, even at exactly 1.5. How the hundredths are printed.

**Each slice keeps its own notebook.**
- Proved: recording adds just that reading, Undo takes off just the last, and Start over empties the notebook. None of them changes another slice's. Notebooks that haven't been damaged read back as they were saved.
- Proved of the whole page, by Stet's experimental model of pages: Start over's erasing only runs after the student has said yes to a question. The compiler checks that nothing else calls the rule that erases a notebook.
- Only tested: that Start over erases the slice that's on show. That Undo takes off one reading for a click, or for a double click.
- Only tried by hand: that a yes erases nothing if another tab changed the slice while the question was open.
- Only tested: that a saved reading which can't be read costs no other reading, of its own slice or of another, and that the student is told. That an earlier version's notebooks are kept. That nothing is saved where a crash could lose it, though a real crash has only been tried by hand. The browser's storage itself.

**A reading is taken off only when the student asks, and is never left unsaved without the page saying so.** Apart from Start over's question, that's only tested.
- That after any of the bench's keys, in any step, Enter and Space press none of the plot's buttons.
- That the warning shows whenever the notebook differs from what's stored, over drawn moves in two tabs, with storage that fills and is freed. That it's in sight on every screen.

The page tests also cover dragging and touch, the keys, double clicks and taps, saving, two tabs at once and a phone's screen. They bring each part of the coach into sight at 35 sizes of window, from 320 × 200 up. They check that the debrief's table of grains is whole, with no scrolling sideways, at widths from 320 to 1600 pixels, and its table of fabrics from 320 to 1280. Their rows become cards where the columns wouldn't fit.

## Choices and limits

- On target means within 5°, once the error has been rounded to a whole degree.
- The finding about size goes by the grains' average rank. A random pick is sometimes called a preference, so the debrief says that it may have been luck.
- The key to the debrief's map names the colors that its grains have just then, and no others.
- The debrief's plot of mistakes leaves out a grain's number where it would print over a lower one. A number that isn't printed hides no other.
- The millionth that makes a tie is 0.000001 of strength, and not of a hundredth. In how far the result moved, an exact half of a hundredth goes up.
- A girdle's arc is drawn from its pole as shown. If that's upright, the arc is the whole rim.
- The weighting switch shows even before there are five grains.
- The debrief can be opened at any time, and a grain can be measured again afterward. After one reading it plots all 90 true axes. It's practice, and not an exam.
- In a window under 736 pixels wide, the stage is pinned over the coach during a measurement, as on an upright phone. If it's also under 448 high, the stage is pinned beside the coach instead, and if it's under 448 both ways, the stage scrolls with the page.
- After a click or tap on "Measure again", "Go to the bench" or "Pick one at random", on an answer to "Erase?", or on a grain of a tilted slice, that spot takes no other press for half a second.
- Tabs share one choice of slice, so choosing a slice in one drops a measurement that's under way in another.
- Two tabs that save in the same instant may lose a reading, since the browser's storage has no lock. In Chromium that happened in the same millisecond, and never at 5 ms apart.
- If another tab saves while this one has unsaved readings, this one can't save again until it's reloaded, since it would erase the other's. Its warning stays, and the download, which has the slice on show, is the way to keep them.
- A click on Undo, just after typing a slice number, undoes on the new slice. The one click both changes the slice and takes off that slice's last reading, and there's no redo.
- A printed debrief can be unreadable. With background graphics on, its headings and its tables' figures are black on dark blue. With them off, the three bars and the keys' colors are lost.
- The Core menu keeps the keys while it has the focus. N then picks no grain, and → or D changes the core.
- Very uneven bars can be called no habit, since the finding goes by the average rank. The seven largest grains with the five smallest give bars of 5, 0 and 7, and no preference.
- The tutor's help goes uncounted if the grain is picked again, though the stage stays at the tutor's turn.
- No true axis leans by more than 85°, since the tilt test can hardly light a flatter one.
- Light isn't bent at the ice's surface, so readings need no correction. The plot is an equal-area net of the upper hemisphere.
- The slice is cut again from its number on each visit. So a change to how slices are cut would leave saved readings marked against other axes, and tests guard against that. Don't write their lists or checksums again to make them pass.
- The notebooks, the choice of slice and the weighting are saved in Stet's `:unsent` area, which outlasts a browser that's killed. Earlier versions saved in `:local`. That's read until the first save and never written, so after a rollback the page shows the notebooks as they were before the upgrade.
- A saved reading that can't be read, such as one of grain 91, is left out, so any earlier reading of its grain stands. The next save keeps the old text in the browser's storage, as "notebooks.replaced". If the text as a whole can't be read, as when it's cut short, every notebook starts empty and it's kept as "notebooks.unread". Either way, the page says that readings were left out, until the next save.

## The code

| In site/src | What it has |
|-|-|
| rules/ | The axes, optics, slices, steps, notebooks, marking and fabric, with all the claims but those about erasing. It has no vars or views |
| rules/golden/ | Each core's first slice, as the tests expect it |
| archive.stet, lab.stet, screens.stet, keys.stet | The page's state: what's saved, the bench, the open tab and the keys |
| views/ | The drawings and panels, each with its own style sheet |
| *.tests | The page tests |

It uses Stet's look, icons, tabs, dialog, shortcuts and data table. It leaves out extra/zoomable, since a drag on the slice has to turn it, and small grains are meant to be awkward. It leaves out toasts and tooltips too, since the coach's panel already says what was recorded and what to do next.
