// The state of the bench, and all that a student can do to it.
import ./archive
import ./rules/bench { Answer, Bench, Dial }
import ./rules/notebook
import ./rules/pose { Pose }
import ./rules/slice { Grain, GrainNumber }
import ./rules/trace
import ./rules/tutor { Advice }

// The time in which the stage covers about two thirds of a move, in milliseconds.
const glide_time = 70.0

pub var bench = Bench()

// Written with `map`, this gave JavaScript that `stet build` couldn't check.
pub live grain: Grain? = if @bench.grain is some(number) {
  archive.slice.grain(number)
} else {
  none
}

pub live unmeasured = notebook.unmeasured(archive.readings)

// Where the stage is at this instant, on its way to the bench's settings. The grains' shapes and
// their light are both drawn from this, so they agree in every frame.
pub var pose = Pose {}

// The settings of this step's dial that the student has tried.
pub var swept = Set<Int>()

// What the tutor has said about this step, until the student moves the stage.
pub var advice: Advice? = none

// A measurement belongs to the slice that it began on.
task change_slice {
  restart on archive.core, archive.number

  @bench.cancel()
}

// The trace and the tutor's advice belong to one step.
task begin_step {
  restart on @bench.step, @bench.grain

  @swept = Set<Int>()
  dismiss_tutor()
}

task follow_bench {
  restart on @bench.pose()

  glide()
}

action glide() {
  skip if running

  var elapsed = 16.0, last_frame = await Window.next_frame()
  while @pose != @bench.pose() {
    is_instant = Window.matches_media("(prefers-reduced-motion: reduce)")
    share = if is_instant { 1.0 } else { 1.0 - (-elapsed / glide_time).exp() }
    @pose = @pose.eased_toward(@bench.pose(), share)
    now = await Window.next_frame()
    elapsed = now - last_frame
    last_frame = now
  }
}

pub fn set(dial: Dial, degrees: Int) {
  dismiss_tutor()
  move(dial, degrees)
}

fn move(dial: Dial, degrees: Int) {
  from = @bench.setting(dial)
  if dial == :turn { @bench.turn_to(degrees) } else { @bench.tilt_to(degrees) }
  if dial != @bench.main_dial() { return }
  for setting in trace.passed(dial, from, @bench.setting(dial)) { @swept.add(setting) }
}

pub fn nudge(dial: Dial, degrees: Int) { set(dial, @bench.setting(dial) + degrees) }

pub fn pick(number: GrainNumber) { @bench.pick(number) }

// A stray tap mustn't throw away a measurement that's under way.
pub fn tap(number: GrainNumber) {
  if @bench.step is :exploring | :darkening and @bench.grain != number { pick(number) }
}

pub fn pick_at_random() {
  if not @unmeasured.is_empty() { pick(@unmeasured[Random.below(@unmeasured.size)]) }
}

pub fn cancel() { @bench.cancel() }
pub fn go_back() { @bench.go_back() }

pub fn give(answer: Answer) {
  if @bench.give(answer) is some(reading) { archive.record(reading) }
}

// The tutor does this step's moving, slowly enough to watch, and leaves the answer to the student.
pub action show_me() {
  skip if running

  picked = @grain else return
  @bench.note_help()
  given = tutor.advise(@bench, picked.axis)
  if given is :move_and_answer(goal, _, _) {
    dial = @bench.main_dial()
    for setting in trace.passed(dial, @bench.setting(dial), goal) {
      move(dial, setting)
      await sleep(25ms)
    }
  }

  @advice = given
}

fn dismiss_tutor() {
  show_me.stop()
  @advice = none
}
