// Blaming each failed attempt on one question, and adding up each question's error rate.
import ../share/keys { Key, Species }
import ../share/outcomes { Outcome }
import ../share/paths { Step, Stop, ending, follows, is_path }
import ./wrong_turns { can_key_out, first_wrong_turn, reaches }

// A path, and the true species of the beetle that it was taken for.
pub data Case { species: Species, steps: List<Step>, stop: Stop? }

// `on_track` has the steps that were taken while the true species could still be reached. If
// there's a wrong turn, it's the last of them. A path that stopped names no species.
pub data Verdict { named: Species?, on_track: List<Step>, outcome: Outcome }

// A question's error rate is `wrong` and `stuck` together, out of `reached`.
pub data Tally { reached: Int, wrong: Int, stuck: Int }

// `verdicts` has one for each case, and `tallies` has one for each question.
pub data Scores { verdicts: List<Verdict>, tallies: List<Tally> }

spec fn Verdict.reached(self, number: Int) -> Bool {
  @on_track.any(step => step.question == number) or @outcome.is_stuck_at(number)
}

pub fn Verdict.doubted(self, number: Int) -> Bool {
  @on_track.any(step => step.question == number and step.is_unsure)
}

pub fn score(key: Key, cases: [Case]) -> Scores {
  require every case in cases {
    is_path(key, case.steps, case.stop) and can_key_out(key, case.species)
  }

  claim result.verdicts.size == cases.size and result.tallies.size == key.questions.size

  // A failed attempt is blamed on the one question where it went astray or got stuck, and a correct
  // one on none.
  claim every index, verdict in result.verdicts {
    is_fair(key, cases[index], verdict.named, verdict.outcome)
  }

  // A question's rate counts just the attempts that reached it on track, and of those, just the
  // ones that left it off track or stopped there.
  claim every index, tally in result.tallies {
    tally.reached == cases.count(case => arrives_on_track(key, case, index + 1))
      and tally.wrong == cases.count(case => goes_astray(key, case, index + 1))
      and tally.stuck == cases.count(case => gets_stuck(key, case, index + 1))
  }

  // No failure is lost or counted twice, and no rate is over 100%.
  claim result.tallies.sum(tally => tally.wrong) == cases.count(case => is_astray(key, case))
  claim result.tallies.sum(tally => tally.stuck) == cases.count(case => is_stuck(key, case))
  claim every tally in result.tallies {
    0 <= tally.wrong and 0 <= tally.stuck and tally.wrong + tally.stuck <= tally.reached
  }

  var verdicts = List<Verdict>()
  var tallies = List.filled(key.questions.size, Tally { reached: 0, wrong: 0, stuck: 0 })
  for case in cases {
    verdict = judge(key, case)
    add_verdict(edit tallies, verdict)
    verdicts.push(verdict)
  }

  Scores { verdicts, tallies }
}

pub spec fn is_fair(key: Key, case: Case, named: Species?, outcome: Outcome) -> Bool {
  named == ending(key, case.steps)
    and (named is none) == (case.stop is not none)
    and (outcome is :correct) == (named == case.species)
    and (outcome is :astray(_)) == is_astray(key, case)
    and (outcome is :stuck(_)) == is_stuck(key, case)
    and (if outcome is :stuck(stop) { case.stop == stop })
    and every number: Int {
      outcome.went_astray_at(number) == goes_astray(key, case, number)
        and outcome.is_stuck_at(number) == gets_stuck(key, case, number)
        // No question is blamed for a beetle that was never meant to come to it.
        and if outcome.blames(number) { arrives_on_track(key, case, number) }
    }
}

// It named the wrong species, or stopped where the right one was already out of reach.
pub spec fn is_astray(key: Key, case: Case) -> Bool {
  match case.stop {
    none => ending(key, case.steps) != case.species
    some(stop) => not reaches(key, :question(stop.question), case.species)
  }
}

pub spec fn is_stuck(key: Key, case: Case) -> Bool {
  case.stop is some(stop) and reaches(key, :question(stop.question), case.species)
}

pub spec fn arrives_on_track(key: Key, case: Case, number: Int) -> Bool {
  case.steps.any(step => step.question == number and starts_on_track(key, case, step))
    or gets_stuck(key, case, number)
}

pub spec fn gets_stuck(key: Key, case: Case, number: Int) -> Bool {
  is_stuck(key, case) and case.stop?.question == number
}

pub spec fn goes_astray(key: Key, case: Case, number: Int) -> Bool {
  case.steps.any(step => {
    step.question == number
      and starts_on_track(key, case, step)
      and not reaches(key, step.target(key), case.species)
  })
}

spec fn starts_on_track(key: Key, case: Case, step: Step) -> Bool {
  reaches(key, :question(step.question), case.species)
}

fn judge(key: Key, case: Case) -> Verdict {
  require is_path(key, case.steps, case.stop) and can_key_out(key, case.species)

  claim is_fair(key, case, result.named, result.outcome) and result.has_no_repeats()
  claim every number: Int {
    if result.outcome.blames(number) { 1 <= number <= key.questions.size }
  }

  claim every number: Int {
    result.reached(number) == arrives_on_track(key, case, number)
  }

  // No question comes twice, so only one step can be blamed or counted for each.
  proof rises(key, case.steps, case.steps.size)
  named = ending(key, case.steps)
  if first_wrong_turn(key, case.species, case.steps) is some(at) {
    return Verdict { named, on_track: case.steps[..at + 1], outcome: :astray(case.steps[at]) }
  }

  outcome: Outcome = if case.stop is some(stop) { :stuck(stop) } else { :correct }
  Verdict { named, on_track: case.steps, outcome }
}

fn add_verdict(edit tallies: List<Tally>, verdict: Verdict) {
  proved require verdict.has_no_repeats()
  claim tallies.size == (old tallies).size
  claim every index, tally in tallies {
    tally.reached == (old tallies)[index].reached + Int(verdict.reached(index + 1))
      and tally.wrong == (old tallies)[index].wrong + Int(verdict.outcome.went_astray_at(index + 1))
      and tally.stuck == (old tallies)[index].stuck + Int(verdict.outcome.is_stuck_at(index + 1))
  }

  claim tallies.sum(it => it.wrong)
    == (old tallies).sum(it => it.wrong) + Int(verdict.outcome is :astray(_))
  claim tallies.sum(it => it.stuck)
    == (old tallies).sum(it => it.stuck) + Int(verdict.outcome is :stuck(_))

  for step in verdict.on_track { tallies[step.question - 1].reached += 1 }
  match verdict.outcome {
    :correct => {}
    :astray(turn) => tallies[turn.question - 1].wrong += 1
    :stuck(stop) => {
      tallies[stop.question - 1].reached += 1
      tallies[stop.question - 1].stuck += 1
    }
  }
}

spec fn Verdict.has_no_repeats(self) -> Bool {
  is_rising(@on_track) and every step in @on_track { not @outcome.is_stuck_at(step.question) }
}

// A path can't come to a question twice, since leads only go forward.
proof fn rises(key: Key, steps: [Step], end: Size) {
  require follows(key, steps) and end <= steps.size
  claim is_rising(steps[..end])

  if end > 1 { rises(key, steps, end - 1) }
}

spec fn is_rising(steps: [Step]) -> Bool {
  every j in 0..steps.size {
    every i in 0..j { steps[i].question < steps[j].question }
  }
}
