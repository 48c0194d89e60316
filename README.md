# Ice Fabric Lab

This page teaches students to measure which way the crystals in polar ice point, without using up a real ice core. It shows a pretend slice of ice between two crossed polarizing filters. The slice is a mosaic of 90 grains, and each grain is one crystal with a hidden axis. A grain brightens and darkens as you turn and tilt the stage that holds the slice, and its dark positions give its axis away.

An axis is written as two angles, as in "57°, 59°". The first is its **bearing**, which is counted clockwise from the notch in the slice's rim. The second is its **lean**, which is 0° if the axis stands upright in the slice and 90° if it lies flat. The pattern that all the axes make is called the ice's **fabric**.

## Start the page

It's a web page with no server, written in Stet, whose pages are experimental. You need Stet, and Node 22.15 or later. Run this in the project's folder, and then open http://127.0.0.1:8080.

    stet run --watch

## Measure a grain

On a first visit, the bench has slice 1 of the young ice. A panel called the coach leads you through four steps. Click the largest grain, which is the light blue one to the left of the middle, and the coach says "Grain 47".

1. **Turn until the grain is dark.** Set Turn to 33°, by its slider or by dragging the slice round. The light meter reads "Dark · 0". Press "It's dark". That leaves two directions for the axis, a quarter turn apart.
2. **Tilt to choose between them.** Set Tilt to 45°. The meter still reads "Dark · 0", so press "It stays dark". In the other direction, the grain would have lit up.
3. **Tilt until it's dark again.** The stage nods back, which relights the grain. Set Tilt to 31°, where the meter reads "Dark · 0", and press "It's dark".
4. **Say whether it's black or shines.** The filters swing, and this grain shines, so press "It shines".

The coach says "Grain 47 is on the plot, at bearing 57°, lean 59°." That reading is a dot on the circular plot, and is kept in the slice's notebook. If you're stuck on another grain, press "Show me", and a tutor does that step's moving.

After a dozen grains, open the **Debrief**. It reveals the true axes, names your mistakes, and says whether you favored large grains. **How it works** explains the optics and the fabric, and lists the keys.

## What is proved, and what is only tested

A proof covers every input, and a test covers only the inputs that it tries. The proofs are about the rules in site/src/rules, apart from one about Start over.

**The bookkeeping is proved.** Opposite ends of an axis count as one answer, and an answer that you take back doesn't reach the recorded axis. A grain appears once in the summary, however often it was measured. A reading from the wrong dark position is exposed, as is a strong preference for large grains, within the limits that are given below. The fabric of your own readings gives away no true axis. A change to one slice's notebook leaves the others alone, and Start over erases nothing until you've said yes.

**The compiler checks** that a slice's grains can't be changed, and that a grain's light depends on its axis and the stage alone.

**Whatever is worked out with sines and cosines is only tested.** That includes the light, the angle between two axes and the fabric's numbers. So it's only tested that the four steps lead to the true axis.

**The page itself is only tested,** apart from Start over's question. No proof says that it gives a rule the right slice, readings and answers, that it shows what comes back, or that the browser saves it. No browser but Chromium has been tried.

    stet prove          # proves the claims
    stet test --scripts # runs the tests, some of which need Chromium

## The rules in detail

A rule is proved, or checked by the compiler, only where it says so.

### The slices and their light

There are three cores, each with 999 slices. The same core and number give everyone the same slice, so a class can share one.

- The compiler checks that each grain keeps one true axis: other files can't change a slice's grains, and cutting one uses neither the clock nor fresh randomness.
- A slice is cut again on each visit, so a change to the cutting would leave saved readings marked against other axes. Tests guard against that, natively and as JavaScript in Node. They list each core's first slice grain by grain, and have checksums of the axes, areas, ranks and places of all 2,997. Don't write those again to make them pass. Page tests check two slices of each core in full.
- It's proved that no true axis leans by more than 85°. The tilt test of step 2 could hardly light a flatter one.
- The compiler checks that one function works out a grain's light, is given only the axis and the stage, and uses neither the clock nor randomness. Its answers are tested against a second model of the two light waves, which shares its color chart and its way of turning a bearing and a lean into a direction.
- It's tested that the page lights all 90 grains by that function in each step, and that the meter is the picked grain's.
- Light isn't bent at the ice's surface, so readings need no correction.

### Axes

- It's proved that two directions, in whole degrees, make the same axis exactly when they're the same or opposite. Readings that follow the two ends, half a turn apart, give the same axis, verdict and error. Every axis can be recorded within the stage's limits.
- It's proved that the error is measured from whichever end of the recorded axis gives the smaller angle. The size of that angle is tested against another formula, for every two leans and every gap in bearing.
- The plot is an equal-area net of the upper hemisphere. Where each axis goes on it is tested.

### The four steps

- It's proved that "It lights up" turns the stage by a quarter, that no other answer turns it, and that an answer which the step doesn't offer does nothing.
- It's proved that answering step 4 gives a reading, and no other answer does, whatever picks, turns, tilts, answers, Backs and Cancels came before. The reading is of the grain that was last picked. Its turn, its tilt and whether it's upright or flat come only from the four answers that weren't taken back.
- **Back** takes back the last answer, with any quarter turn that it gave. It's proved that after an answer in step 1, 2 or 3, any turning or tilting, and Back, the bench is as it was when the answer was given, with two exceptions. Step 2 comes back level, and answering step 1 starts a new count of how far you tilted in step 2. Otherwise that tilt still counts in the debrief.
- It's tested that the buttons and keys make those moves and draw the right lines, and that a reading says how far you tilted and whether the tutor helped. It's also tested that the steps find axes of every lean up to 85° from the light alone.

**Leave step 1 with the meter at 0,** and tilt fully each way. The meter then stays "Dark" throughout in the right direction, and rises above it at full tilt in the wrong one. So the coach says that any reading above "Dark", even "Dim", counts as lighting up. That's tested at every turn and tilt, for each lean from 5° to 85°. An axis that's more nearly upright reads 0 over a range of turns, so it may glow faintly in either direction, or in neither, with no warning.

If you left step 1 above 0, a faint glow can come in either direction, so step 2 gives that number and tells you to go back. This warning goes by the meter alone. It blocks nothing, and doesn't count as the tutor's help.

**The tutor** may advise "It stays dark" while the meter reads above "Dark", and then it says why. Either step 1 was left above 0, or the axis is so nearly upright that either line will do. While its advice shows in step 2, the line about a faint glow is hidden. It's tested that the tutor leads to the axis from any turn that reads "Dark". It's also tested that what it says of the light agrees with the meter once the stage is at rest, in each step, for every lean and from every turn.

### The debrief

The debrief can be opened at any time, and a grain can be measured again afterward. After one reading it plots all 90 true axes, since this is practice and not an exam.

- It's proved that the summary has every measured grain exactly once, and no other, with its latest reading and a count of them all. Each row has the slice's own grain, and its verdict and error are those of that reading against that grain's true axis. It's tested that the plots, the table, the counts and the download show that summary.
- It's proved that a reading is **on target** just when its error, rounded to a whole degree, is 5° or less.
- It's proved that a reading within 15° of the wrong dark position is **a quarter turn out,** unless it's on target anyway or the true axis leans by 4° or less. One within 45° of the right position never is, and nor is a reading of so upright an axis.
- It's tested that the meter agrees about which position is right. From a meter at 0, for leans of 5° to 85°, a student who goes by the tilt test is never a quarter turn out. One who goes against it always is, unless they're on target anyway.
- It's proved that **upright and flat** are only said to be swapped if the other answer would have been within 15°. Such a swap is always named if the turn was within 45° of the right position, unless the reading is on target anyway.
- It's tested that a student is blamed for the last step only if their answer went against the meter. An axis that's left a few degrees short of upright does shine, and the debrief then blames an earlier step.
- The plot of mistakes leaves out a grain's number where it would print over a lower one. A number that isn't printed hides no other.
- The key to the map of grains names the colors that the map has just then, and no others.

### Which step was out

A reading that has none of those three verdicts is **off target.** Under that verdict, the table splits the error into two figures, as in "Bearing out by 6°, lean by 9°". The first of these four cases that fits is used.

1. **Lean alone.** If either axis leans by 4° or less, the whole error is given as the lean's, as in "Lean out by 8°".
2. **Through upright.** If the bearings are over 90° apart and the leans add up to 90° or less, the bearing is out by 180° less the gap, and the lean by the sum. So 17°, 8°, against a true 194°, 8°, is "Bearing out by 3°, lean by 16°".
3. **Across the rim.** If the recorded axis's lower end is the nearer to the truth, the figures go by that end, as the error does. So 133°, 88°, against a true 313°, 84°, is "Bearing out by 0°, lean by 8°".
4. **Direct.** The figures are the gap in bearing, the short way round, and the gap in lean.

The first two cases are proved, and so is the last for bearings up to 90° apart. It's also proved that no lean is out by over 90°. The other figures are only tested. So is that the rule is given the row's own axes and error, and that the two figures account for the error.

The debrief then has a sentence for each step that has grains put down to it, with step 1 first. Where both steps were out, only one is named.

- It's proved that a grain has figures, and is named for exactly one step, just when it's off target.
- It's proved that this is step 1, the turn, if the bearing is out by 3° or more, even if the lean is further out. On a true lean of exactly 5° it takes 4°, since the meter still reads 0 at 3°. Otherwise it's step 3, the tilt.
- It's proved that a turn within 2° of right, by either end of the axis, is never blamed, and nor is one within 3° on a true lean of 5°. An off-target grain whose turn was further out is always put down to step 1, except in the case of the lean alone. Then step 3 is named, however poor the turn was.
- It's tested that a student who left step 1 with the meter at 0 is never told to turn until it reads 0. That's on a grain of each lean, from every turn that reads 0, with every answer and tilt that can follow.

### A preference for size

- It's proved that a grain's rank is the number of the slice's grains that are smaller, and that the three bars count the chosen grains in each third by rank.
- It's proved that size is judged from five grains on. Eight or more that all come from the largest third are always called a preference for large grains, and likewise for the smallest. Nobody is said to favor large grains unless their average rank is above the middle, or small ones unless it's below.
- It's proved that the figure under that finding is the share of the other 89 grains that are smaller, averaged over the chosen grains, to the nearest percent with a half going up. It's above 50% whenever the finding is large grains, and below 50% whenever it's small ones.
- The finding about any other choice is only tested. It's a rank-sum test, which goes by the average rank, and never calls grains from the middle third alone a preference. It calls about one fair pick in twenty a preference for large grains, and as many for small ones, so the debrief says that it may have been luck.
- The areas, the average leans and the debrief's wording are only tested.

### The fabric

From five grains on, the bench works out the fabric from your plot. It's proved that two notebooks with the same latest axis for each grain give the same fabric, on any two slices whose grains have the same areas. By count, the areas needn't match. So the order of measuring, repeats and which end was followed make no difference.

- **The weighting** is "By count" or "By area". The switch is on the bench and in the debrief, even before there are five grains. It holds for every slice, is remembered, and changes nothing but the fabric.
- **The strengths** are the eigenvalues of the axes' orientation tensor, largest first. It's proved that those shown are never negative, never rise from first to third, and add up to exactly 1.00. Every call checks that the numbers to be rounded are from 0 to 1, in order, and add up to 1, to within two trillionths.
- **The rounding** takes each strength down to hundredths, and those left over go to the largest remainders, one each. That's proved to within a millionth, which is 0.000001 of strength and not of a hundredth. A tie goes to the earlier, which is proved for an exact tie, and tested for one to within a millionth.
- **The pattern** goes by the strengths as shown, a, b and c. There's "No clear pattern" unless n × (a² + b² + c² − 1/3) is above 1.5. By count, n is the number of grains. By area, it's their total area squared, over the sum of their squared areas. It's proved that the rule calls a clear pattern a "Cluster" if a − b is at least 2 × (b − c), and else a "Girdle". Whether one is clear is only tested, even at exactly 1.5.
- **The direction** is a cluster's main axis, which is the first eigenvector, or a girdle's pole, which is the third. The plot marks a main axis with a diamond and a pole with a cross. It draws an arc at right angles to the pole as shown, which is the whole rim if that's upright.

The debrief gives the same for your readings, your grains' true axes and the whole slice. It says how far your measuring and your choice of grains each moved the tensor, with an exact half of a hundredth going up, and which to improve.

Axes that point every way pass the bar of 1.5 about one time in ten. So when a young slice as a whole shows a cluster or a girdle, the debrief says that it's by chance. The bar stays there because at 2, a third of twelve-grain picks of flowing ice would show no pattern.

It's only tested that this is the right fabric. The eigenvalues and eigenvectors are checked against their definition, on 3,000 random sets of axes and on sets with equal strengths. Worked cases cover the rest, from which numbers are rounded and how they're printed to the plot's marks and the debrief's comparison.

### Notebooks and saving

The browser keeps a notebook for each slice. The notebooks, the choice of slice and the weighting are saved in Stet's `:unsent` area, which outlasts a browser that's killed. It's tested that nothing is saved where a crash could lose it, but a real crash has only been tried by hand.

- It's proved that recording adds just that reading, Undo takes off just the last, and Start over empties the notebook. None of them changes another slice's. Notebooks that haven't been damaged read back as they were saved.
- It's proved of the whole page, by Stet's experimental model of pages, that Start over erases only after the student has said yes to a question. The compiler checks that nothing else calls the rule that erases. It's tested that it erases the slice on show. It has only been tried by hand that a yes erases nothing if another tab changed the slice while the question was open.
- A reading is taken off only when the student asks. It's tested that Undo takes off one for a click or a double click. It's also tested that after any of the bench's keys, in any step, Enter and Space press none of the plot's buttons.
- **If the notebooks' latest save has failed,** as when storage is full, every screen says so at the foot of the window, and that can't be dismissed. The readings stay on the plot and in the debrief's download. The next reading, Undo or Erase tries to save them all again, and the warning goes once that works. It's tested that the warning shows whenever the notebook differs from what's stored, over random moves in two tabs, with storage that fills and is freed.
- **A saved reading that can't be read,** such as one of grain 91, is left out and costs no other, so any earlier reading of its grain stands. The next save keeps the old text in the browser's storage, as "notebooks.replaced". If the text as a whole can't be read, as when it's cut short, every notebook starts empty and it's kept as "notebooks.unread". Either way, the page says that readings were left out, until the next save.
- **Earlier versions** saved in `:local`. That's read until the first save and never written, so after a rollback the page shows the notebooks as they were before the upgrade.

### Keys, clicks and small windows

- **N and P** pick the next and the previous grain, wrapping round. With no grain picked, they go on from the grain of this notebook's last reading. With an empty notebook, they pick 1 and 90.
- A key that picks a grain moves the focus to the slice, so that Enter, Space and the arrows don't act on whatever was clicked before. The bench's other keys do so too, if a button outside the coach has the focus. Tab still reaches every control.
- After a click or tap on "Measure again", "Go to the bench" or "Pick one at random", on an answer to "Erase?", or on a grain of a tilted slice, that spot takes no other press for half a second.
- In a window under 736 pixels wide, the stage is pinned over the coach during a measurement, as on an upright phone. If it's also under 448 high, the stage is pinned beside the coach instead. If it's under 448 both ways, the stage scrolls with the page.
- The debrief's tables never scroll sideways, since their rows become cards where the columns wouldn't fit. That's tested at widths from 320 to 1600 pixels for the grains, and from 320 to 1280 for the fabrics.

The page tests also cover dragging, touch, the keys, double clicks and taps, and two tabs at once. They bring each part of the coach into sight at 35 sizes of window, from 320 × 200 up.

## Limits

- Tabs share one choice of slice, so choosing a slice in one drops a measurement that's under way in another.
- Two tabs that save in the same instant may lose a reading, since the browser's storage has no lock. In Chromium that happened in the same millisecond, and never at 5 ms apart.
- If another tab saves while this one has unsaved readings, this one can't save again until it's reloaded, since it would erase the other's. Its warning stays, and the download, which has the slice on show, is the way to keep them.
- A click on Undo, just after typing a slice number, undoes on the new slice. The one click both changes the slice and takes off that slice's last reading, and there's no redo.
- A printed debrief can be unreadable. With background graphics on, its headings and its tables' figures are black on dark blue. With them off, the three bars and the keys' colors are lost.
- The Core menu keeps the keys while it has the focus. N then picks no grain, and → or D changes the core.
- Very uneven bars can be called no habit. The seven largest grains with the five smallest give bars of 5, 0 and 7, and no preference.
- The tutor's help goes uncounted if the grain is picked again, though the stage stays at the tutor's turn.

## The code

`stet release` writes the site to site/dist.

| In site/src | What it has |
|-|-|
| rules/ | The axes, optics, slices, steps, notebooks, marking and fabric, with all the claims but those about erasing. It has no vars or views |
| rules/golden/ | Each core's first slice, as the tests expect it |
| archive.stet, earlier_version.stet, damage.stet | Today's saving, what an earlier version saved, and whether any reading was left out |
| lab.stet, screens.stet, keys.stet, focus.stet | The bench's state, the open tab, the keys, and where the focus goes after one |
| views/ | The drawings and panels, each with its own style sheet. What they share is in site/style.css |
| views/*_wording.stet | The sentences that the coach, the debrief and the fabric's reports choose among |
| views/clicks.stet | The two guards against a double click, and which of them a new button needs |
| *.tests | The page tests, whose shared steps are in helpers.tests |

It uses Stet's look, icons, tabs, dialog, shortcuts and data table. It leaves out extra/zoomable, since a drag on the slice has to turn it, and small grains are meant to be awkward. It leaves out toasts and tooltips too, since the coach's panel already says what was recorded and what to do next.
