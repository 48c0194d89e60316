// What the bench records, whatever a student does and in whatever order. Nothing here is built: it
// sets the bench beside a plain list of the answers that stand, which Back just shortens.
import ./axis { Bearing }
import ./bench { Answer, Bench }
import ./reading { Stance, Tilt }
import ./slice { GrainNumber }

// All that can be done to a bench. A new way to change one needs a case here.
pub type Move =
  | pick(GrainNumber)
  | turn_to(Int)
  | tilt_to(Int)
  | give(Answer)
  | back
  | cancel
  | help

// An answer, and what the dials showed when it was given.
data Given { answer: Answer, turn: Bearing, tilt: Tilt }

spec data Session { bench: Bench, grain: GrainNumber?, standing: List<Given> }

spec fn Session.offers(self, answer: Answer) -> Bool {
  @grain is not none and match answer {
    :dark => @standing.size == 0 or @standing.size == 2
    :stayed_dark | :lit_up => @standing.size == 1
    :upright | :flat => @standing.size == 3
  }
}

spec fn moved(before: Bench, move: Move) -> Bench {
  var bench = before
  match move {
    :pick(grain) => bench.pick(grain)
    :turn_to(degrees) => bench.turn_to(degrees)
    :tilt_to(degrees) => bench.tilt_to(degrees)
    :give(answer) => _ = bench.give(answer)
    :back => bench.go_back()
    :cancel => bench.cancel()
    :help => bench.note_help()
  }

  bench
}

spec fn Session.after(self, move: Move) -> Session {
  bench = moved(@bench, move)
  ended = Session { bench, grain: none, standing: [] }
  match move {
    :pick(grain) => Session { ..ended, grain }
    :cancel => ended
    :back if @standing.is_empty() => ended
    :back => Session { ..self, bench, standing: @standing[..@standing.size - 1] }
    :give(answer) if @offers(answer) and @standing.size == 3 => ended
    :give(answer) if @offers(answer) => {
      given = Given { answer, turn: @bench.turn, tilt: @bench.tilt }
      Session { ..self, bench, standing: @standing + [given] }
    }
    else => Session { ..self, bench }
  }
}

// The session after these moves, from when the page opened.
spec fn session_of(moves: [Move]) -> Session {
  last = moves.last() else return Session { bench: Bench(), grain: none, standing: [] }
  session_of(moves[..moves.size - 1]).after(last)
}

spec fn recorded_by(before: Bench, answer: Answer) -> reading.Reading? {
  var bench = before
  taken = bench.give(answer)
  taken
}

// The turn that was called dark in step 1, and a quarter more if the grain then lit up.
spec fn chosen_turn(standing: [Given]) -> Int {
  require standing.size >= 2

  (standing[0].turn + if standing[1].answer == :lit_up { 90 } else { 0 }) % 360
}

pub proof fn only_the_answers_that_stand_are_recorded(moves: [Move], answer: Answer) {
  spec session = session_of(moves)
  spec recorded = recorded_by(session.bench, answer)

  // There's a reading just when the fourth answer is given.
  claim (recorded is not none) == (session.offers(answer) and session.standing.size == 3)
  claim if recorded is some(taken) {
    session.grain == taken.grain
      and taken.turn == chosen_turn(session.standing)
      and taken.tilt == session.standing[2].tilt
      and taken.stance == if answer == :upright { Stance.upright } else { :flat }
  }

  always_in_step(moves)
}

// The rest is the proof, by induction on the moves: the bench always agrees with the list.
spec fn Session.is_in_step(self) -> Bool {
  count = @standing.size
  @bench.grain == @grain
    and (if @grain is none { count == 0 } else { Int(@bench.step) == count + 1 })
    and (if count == 1 { @bench.turn == @standing[0].turn })
    and (if count >= 2 { @bench.turn == chosen_turn(@standing) })
    and (if count >= 2 {
      @bench.answer_turn == if @standing[1].answer == :lit_up { 90 } else { 0 }
    })
    and (if count == 3 { @bench.tilt == @standing[2].tilt })
}

proof fn stays_in_step(session: Session, move: Move) {
  require session.is_in_step()
  claim session.after(move).is_in_step()
}

proof fn always_in_step(moves: [Move]) {
  claim session_of(moves).is_in_step()

  if moves.last() is some(last) {
    always_in_step(moves[..moves.size - 1])
    stays_in_step(session_of(moves[..moves.size - 1]), last)
  }
}
