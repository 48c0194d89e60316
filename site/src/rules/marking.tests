import ./bench { Answer, Bench }
import ./core { flattest_lean }
import ./optics
import ./reading { Stance, Tilt }

fn verdict(turn: Bearing, tilt: Tilt, stance: Stance, truth: Axis) -> Verdict {
  judge(Reading { grain: 1, turn, tilt, stance }, truth)
}

test "each way of reading an axis at bearing 30 and lean 60 gets its own verdict" {
  truth = Axis(30, 60)
  expect verdict(60, 30, :flat, truth) == :on_target
  expect verdict(240, -30, :flat, truth) == :on_target
  expect verdict(60, 35, :flat, truth) == :on_target
  expect verdict(60, 36, :flat, truth) == :off_target
  expect verdict(60, 30, :upright, truth) == :wrong_stance
  expect verdict(60, 45, :upright, truth) == :wrong_stance
  expect verdict(60, 14, :upright, truth) == :off_target
  expect verdict(each(150, 330), 0, each(Stance.all), truth) == :quarter_turn
  expect verdict(105, 30, :flat, truth) == :off_target
}

test "a reading that comes out on the far side of the plot's rim is still on target" {
  expect Reading { grain: 1, turn: 60, tilt: 0, stance: :flat }.axis() == Axis(210, 90)
  expect verdict(60, 0, :flat, Axis(210, 85)) == :on_target
}

test "a nearly upright axis can't be a quarter turn out" {
  expect verdict(0, 0, :upright, Axis(0, 3)) == :on_target
  expect verdict(0, 0, :flat, Axis(0, 3)) == :wrong_stance
  expect verdict(0, 30, :upright, Axis(0, 3)) == :off_target
}

// The verdict for each way of doing steps 3 and 4, after this answer to the tilt test.
fn verdicts_after(tested: Bench, direction: Answer, truth: Axis) -> Set<Verdict> {
  var verdicts = Set<Verdict>()
  for tilt in -45..=45 {
    for last_answer in [Answer.upright, :flat] {
      var bench = tested
      _ = bench.give(direction)
      bench.tilt_to(tilt)
      _ = bench.give(:dark)
      verdicts.add(judge(bench.give(last_answer) else panic("nothing was recorded"), truth))
    }
  }

  verdicts
}

// Here it's the meter that says which direction is right, and not the angles that judge goes by.
test "going against the tilt test is named as a quarter turn, and going by it never is" {
  for lean in 5..=flattest_lean {
    truth = Axis(lean * 4, lean)
    for turn in 0..360 {
      var bench = Bench()
      bench.pick(1)
      bench.turn_to(turn)
      if optics.level(truth, bench.pose()) > 0 { continue }
      _ = bench.give(:dark)
      bench.tilt_to(45)
      lit_up = optics.level(truth, bench.pose()) > optics.dark_level
      going_by = verdicts_after(bench, if lit_up { :lit_up } else { :stayed_dark }, truth)
      going_against = verdicts_after(bench, if lit_up { :stayed_dark } else { :lit_up }, truth)
      expect not going_by.has(:quarter_turn)
      expect not going_against.has(:wrong_stance) and not going_against.has(:off_target)
    }
  }
}

test "a mistake that's been put right is marked by the later reading" {
  wrong = Reading { grain: 47, turn: 123, tilt: 0, stance: :flat }
  right = Reading { grain: 47, turn: 33, tilt: 29, stance: :flat }
  marks = mark_all(Slice(:young, 1), [wrong, right])
  expect marks.map(mark => (mark.grain.number, mark.tries, mark.error, mark.verdict))
    == [(47, 2, 2, Verdict.on_target)]
}
