# Ice Fabric Lab

A pretend slice of polar ice between crossed polarizing filters. Turn and tilt it to find which way each crystal's axis points, as students do on a real stage. It's a web page with no server, written in Stet, whose pages are experimental.

    stet run --watch    # serves it at http://127.0.0.1:8080, and needs Node 22.15 or later
    stet test           # some of the tests need Chromium
    stet prove
    stet release        # writes the site to site/dist

## Using it

Drag the slice round, click a grain, and follow the coach:

1. Turn until the grain is dark. That leaves two directions, a quarter turn apart.
2. Tilt. Whether the grain stays dark tells you which of them is right.
3. Tilt until it's dark again, which gives the axis's slope.
4. Say whether it's black or shines. The axis then goes on the circular plot.

**Leave step 1 with the meter at 0,** and tilt fully each way. Then any reading above "Dark", even "Dim", counts as lighting up, and the coach says so. If you left it above 0, a faint glow can come in either direction, so step 2 gives that number and tells you to go back. The warning goes by the meter alone. It blocks nothing, and doesn't count as the tutor's help.

That rule is for axes that lean by more than 5°. One that's more nearly upright reads 0 over a range of turns, so it may glow faintly in either direction, or in neither, with no warning.

**Back** takes back the last answer, with the quarter turn that "It lights up" gives the stage. How far you tilted in step 2 still counts in the debrief, unless you go back to step 1.

**Show me** does the moving for any step. After a dozen grains, open the **Debrief**, which reveals the true axes, names your mistakes, and says whether you favored large grains. **How it works** explains the optics and lists the keys.

There are three cores, each with 999 slices. The same core and number give everyone the same slice, so a class can share one. The browser keeps a notebook for each.

## The rules that it keeps

**Each grain keeps one true axis.** The compiler checks that other files can't change a slice's grains, and that cutting one uses neither the clock nor fresh randomness. That the same slice comes out on every visit is tested.

**A grain's brightness follows from that axis and the stage.** One function works it out, and is given nothing else. Its answers are only tested, against a second model of the two light waves that shares its color chart and its rotations. It's also tested that the four steps find axes of every lean from the light alone.

**From a meter at 0, the tilt test tells the two directions apart.** The meter stays "Dark" throughout in the right one, and rises above it at full tilt in the wrong one. That's only tested, at every turn and tilt, for each lean from 6° to 88°. It fails at 89° and 90°, but it's proved that no axis is drawn with a lean over 85°. The warning is only tested too.

**Opposite ends of an axis are the same answer.**
- Proved: two directions, in whole degrees, make the same axis exactly when they're the same or opposite. Readings that follow the two ends, half a turn apart, give the same axis. Every axis can be recorded within the stage's limits.
- Only tested: the angle between two axes, and where an axis goes on the plot.

**An answer that's taken back has no effect on the recorded axis.**
- Proved: after an answer in step 1, 2 or 3, any turning or tilting, and Back, the bench is as it was when the answer was given. The exceptions are that step 2 comes back level, and that answering step 1 starts a new count of how far you tilted.
- Only tested: that the button and its key do that, and the lines that are drawn afterward.

**A grain that's measured several times appears once in the summary.**
- Proved: the summary has every measured grain exactly once, with its latest reading.
- Only tested: that the plots, the table, the counts and the download show that summary.

**The debrief exposes quarter-turn mistakes, and a preference for large grains.**
- Proved: a reading that was taken within 15° of the wrong dark position is marked as a quarter turn out, unless it's on target anyway or the axis is within 5° of upright. One that was taken within 45° of the right position never is.
- Only tested: the other two kinds of mistake, the debrief's wording, and the finding about size. That's a rank-sum test, which needs five grains. It calls about one fair pick in twenty a preference for large grains, and as many a preference for small ones.

The page tests also cover dragging and touch, the keys, saving, two tabs at once and a phone's screen. They check that the debrief's table is whole, with no scrolling sideways, at widths from 320 to 1600 pixels. Its rows become cards where the columns wouldn't fit.

## Choices that the brief left open

- On target means within 5°.
- The debrief can be opened at any time, and a grain can be measured again afterward. It's practice, and not an exam.
- No true axis leans by more than 85°, since the tilt test can hardly light a flatter one.
- Light isn't bent at the ice's surface, so readings need no correction. The plot is an equal-area net of the upper hemisphere.
- The slice is cut again from its number on each visit. So a change to how slices are cut would leave saved readings marked against other axes, and a test guards against that.

## The code

| In site/src | What it has |
|-|-|
| rules/ | The axes, optics, slices, steps and marking, with all but one of the claims. It has no vars or views |
| archive.stet, lab.stet, screens.stet, keys.stet | The page's state: what's saved, the bench, the open tab and the keys |
| views/ | The drawings and panels, each with its own style sheet |
| *.tests | The page tests |

It uses Stet's look, icons, tabs, dialog, shortcuts and data table. It leaves out extra/zoomable, since a drag on the slice has to turn it, and small grains are meant to be awkward. It leaves out toasts and tooltips too, since the coach's panel already says what was recorded and what to do next.
