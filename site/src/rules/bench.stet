// The four steps of a measurement, and what the stage may do in each. The bench never sees a true
// axis, so it records a mistake as readily as a right answer.
import ./axis { Bearing }
import ./pose { Pose }
import ./reading { Reading, Stance, Tilt, max_tilt }
import ./slice { GrainNumber }

const nod_angle = 30.0
const swing_angle = 45.0

// No grain has been picked while the bench is `exploring`.
pub table Step | can_turn: Bool | can_tilt: Bool {
  exploring    | true           | true
  darkening    | true           | false
  testing      | false          | true
  sloping      | false          | true
  deciding     | false          | false
}

pub type Answer = dark | stayed_dark | lit_up | upright | flat

pub fn Step.answers(self) -> List<Answer> {
  match self {
    :exploring => []
    :darkening | :sloping => [:dark]
    :testing => [:stayed_dark, :lit_up]
    :deciding => [:upright, :flat]
  }
}

pub table Dial | label: Str | lowest: Int | highest: Int {
  turn         | "Turn"     | 0           | 359
  tilt         | "Tilt"     | -max_tilt   | max_tilt
}

pub type Bench {
  pub readonly step: Step = :exploring,
  pub readonly grain: GrainNumber? = none,
  pub readonly turn: Bearing = 0,
  pub readonly tilt: Tilt = 0,
  test_tilt: Int = 0,
  // How far the tilt test's answer turned the stage, which Back has to undo.
  pub readonly answer_turn: Bearing = 0,
  was_helped: Bool = false,
}
  claim (@step == :exploring) == (@grain is none)
  // A dark position means nothing unless the stage is level.
  claim if @step == :darkening { @tilt == 0 }
  claim @step is :sloping | :deciding or @answer_turn == 0

pub fn Bench.new() -> Bench { Bench {} }

pub fn Bench.pose(self) -> Pose {
  Pose {
    turn: F64(@turn),
    tilt: F64(@tilt),
    nod: if @step == :sloping { nod_angle } else { 0.0 },
    swing: if @step == :deciding { swing_angle } else { 0.0 },
  }
}

// How the stage stood when a reading's last step was answered.
pub fn last_pose(taken: Reading) -> Pose {
  Bench { step: :deciding, grain: taken.grain, turn: taken.turn, tilt: taken.tilt }.pose()
}

pub fn Bench.turn_to(edit self, degrees: Int) {
  claim if not old @step.can_turn { identical(self, old self) }
  claim if old @step.can_turn and 0 <= degrees < 360 { @turn == degrees }

  if @step.can_turn { @turn = degrees.floor_mod(360) }
}

pub fn Bench.tilt_to(edit self, degrees: Int) {
  claim if not old @step.can_tilt { identical(self, old self) }
  claim if old @step.can_tilt and -45 <= degrees <= 45 { @tilt == degrees }

  if not @step.can_tilt { return }
  @tilt = degrees.clamp(-max_tilt, max_tilt)
  if @step == :testing { @test_tilt = max(@test_tilt, @tilt.abs()) }
}

pub fn Bench.setting(self, dial: Dial) -> Int {
  if dial == :turn { @turn } else { @tilt }
}

// The dial that this step is about, which dragging and the arrow keys move.
pub fn Bench.main_dial(self) -> Dial {
  if @step.can_turn { :turn } else { :tilt }
}

// Nothing but the turn is left over from the grain before.
pub fn Bench.pick(edit self, grain: GrainNumber) {
  self = Bench { step: :darkening, grain, turn: @turn }
}

pub fn Bench.cancel(edit self) { self = Bench { turn: @turn } }

pub fn Bench.note_help(edit self) { @was_helped = true }

// Takes one of the coach's answers. The last step's gives the reading.
pub fn Bench.give(edit self, answer: Answer) -> Reading? {
  // An answer that this step doesn't offer does nothing.
  spec is_offered = (old @step).answers().has(answer)
  claim if not is_offered { result is none and identical(self, old self) }

  // "It lights up" turns the stage by a quarter. "It stays dark" leaves it, as the others do.
  claim @turn == if is_offered and answer == :lit_up { (old @turn + 90) % 360 } else { old @turn }

  match answer {
    :dark => @confirm_dark()
    :stayed_dark => @answer_test(false)
    :lit_up => @answer_test(true)
    :upright => return @finish(:upright)
    :flat => return @finish(:flat)
  }

  none
}

fn Bench.confirm_dark(edit self) {
  match @step {
    :darkening => self = Bench { ..self, step: :testing, test_tilt: 0 }
    :sloping => @step = :deciding
    else => {}
  }
}

// A grain that lights up has its axis along the hinge, and a quarter turn lays it across.
fn Bench.answer_test(edit self, lit_up: Bool) {
  if @step != :testing { return }
  @answer_turn = if lit_up { 90 } else { 0 }
  @turn = (@turn + @answer_turn) % 360
  @tilt = 0
  @step = :sloping
}

// Ends the measurement, so a second press has nothing to record.
fn Bench.finish(edit self, stance: Stance) -> Reading? {
  claim (result is none) == (old @step != :deciding)
  claim if result is some(taken) {
    old @grain == taken.grain
      and taken.axis() == reading.axis_at(old @turn, old @tilt, stance)
      and @step == :exploring
  }

  if @step != :deciding { return none }
  grain = try @grain
  taken = Reading {
    grain,
    turn: @turn,
    tilt: @tilt,
    stance,
    test_tilt: @test_tilt,
    was_helped: @was_helped,
  }

  @cancel()
  taken
}

pub fn Bench.go_back(edit self) {
  match @step {
    :exploring | :darkening => @cancel()
    :testing => self = Bench { ..self, step: :darkening, tilt: 0 }
    :sloping => {
      turn = (@turn - @answer_turn).floor_mod(360)
      self = Bench { ..self, step: :testing, turn, tilt: 0, answer_turn: 0 }
    }
    :deciding => @step = :sloping
  }
}

// The bench after a student answers this step, tries these settings in the next, and presses Back.
spec fn taken_back(before: Bench, lit_up: Bool, settings: [Int]) -> Bench {
  var bench = before
  if bench.step == :testing { bench.answer_test(lit_up) } else { bench.confirm_dark() }
  bench = after_trying(bench, settings)
  bench.go_back()
  bench
}

spec fn after_trying(before: Bench, settings: [Int]) -> Bench {
  claim only_tilted(before, result)

  var bench = before
  for degrees in settings {
    invariant only_tilted(before, bench)

    bench.turn_to(degrees)
    bench.tilt_to(degrees)
  }

  bench
}

// Once step 1 has been answered, the dials can change nothing but the tilt.
spec fn only_tilted(before: Bench, after: Bench) -> Bool {
  tilt = if before.step.can_tilt { after.tilt } else { before.tilt }
  test_tilt = if before.step == :testing { after.test_tilt } else { before.test_tilt }
  before.step.can_turn or identical(after, Bench { ..before, tilt, test_tilt })
}

// An answer that's taken back leaves nothing behind that could reach the recorded axis. The whole
// bench is compared, so this covers a field that's added later too.
pub proof fn back_takes_back_any_answer(before: Bench, lit_up: Bool, settings: [Int]) {
  require before.step is :darkening | :testing | :sloping

  spec after = taken_back(before, lit_up, settings)
  spec tilt = if before.step == :testing { 0 } else { before.tilt }
  claim identical(after, Bench { ..before, tilt, test_tilt: after.test_tilt })

  // The tilt test's furthest tilt still counts, unless it's step 1 that's answered again.
  claim if before.step != :darkening { after.test_tilt == before.test_tilt }
}
