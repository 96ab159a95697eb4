// Blaming each failed attempt on one question, and adding up each question's error rate.
import ../share/keys { Key, Species }
import ../share/paths { Step, ending, is_path }
import ./wrong_turns { can_key_out, first_wrong_turn, reaches }

// A path, and the true species of the beetle that it was taken for.
pub data Case { species: Species, steps: List<Step> }

// `on_track` has the steps that were taken while the true species could still be reached. If
// there's a wrong turn, it's the last of them.
pub data Verdict { named: Species, on_track: List<Step>, wrong_turn: Step? }

// A question's error rate is `wrong` out of `reached`.
pub data Tally { reached: Int, wrong: Int }

// `verdicts` has one for each case, and `tallies` has one for each question.
pub data Scores { verdicts: List<Verdict>, tallies: List<Tally> }

pub fn Verdict.blames(self, number: Int) -> Bool { @wrong_turn?.question == number }

spec fn Verdict.reached(self, number: Int) -> Bool {
  @on_track.any(step => step.question == number)
}

pub fn Verdict.doubted(self, number: Int) -> Bool {
  @on_track.any(step => step.question == number and step.is_unsure)
}

pub fn score(key: Key, cases: [Case]) -> Scores {
  require every case in cases {
    is_path(key, case.steps, none) and can_key_out(key, case.species)
  }

  claim result.verdicts.size == cases.size and result.tallies.size == key.questions.size

  // A failed attempt is blamed on the one question where it went astray, and a correct one on none.
  claim every index, verdict in result.verdicts { is_fair(key, cases[index], verdict) }

  // A question's rate counts just the attempts that reached it on track, and of those, just the
  // ones that left it off track.
  claim every index, tally in result.tallies {
    tally.reached == cases.count(case => arrives_on_track(key, case, index + 1))
      and tally.wrong == cases.count(case => goes_astray(key, case, index + 1))
  }

  // No failure is lost or counted twice, and no rate is over 100%.
  claim result.tallies.sum(tally => tally.wrong)
    == cases.count(case => ending(key, case.steps) != case.species)
  claim every tally in result.tallies { 0 <= tally.wrong <= tally.reached }

  var verdicts = List<Verdict>()
  var tallies = List.filled(key.questions.size, Tally { reached: 0, wrong: 0 })
  for case in cases {
    verdict = judge(key, case)
    add_verdict(edit tallies, verdict)
    verdicts.push(verdict)
  }

  Scores { verdicts, tallies }
}

pub spec fn is_fair(key: Key, case: Case, verdict: Verdict) -> Bool {
  verdict.named == ending(key, case.steps)
    and (verdict.wrong_turn is none) == (verdict.named == case.species)
    and every number: Int { verdict.blames(number) == goes_astray(key, case, number) }
}

pub spec fn arrives_on_track(key: Key, case: Case, number: Int) -> Bool {
  case.steps.any(step => step.question == number and starts_on_track(key, case, step))
}

pub spec fn goes_astray(key: Key, case: Case, number: Int) -> Bool {
  case.steps.any(step => {
    step.question == number
      and starts_on_track(key, case, step)
      and not reaches(key, step.target(key), case.species)
  })
}

spec fn starts_on_track(key: Key, case: Case, step: Step) -> Bool {
  reaches(key, :question(step.question), case.species)
}

fn judge(key: Key, case: Case) -> Verdict {
  require is_path(key, case.steps, none) and can_key_out(key, case.species)

  claim is_fair(key, case, result) and is_rising(result.on_track)
  claim if result.wrong_turn is some(step) { 1 <= step.question <= key.questions.size }
  claim every number: Int {
    result.reached(number) == arrives_on_track(key, case, number)
  }

  // No question comes twice, so only one step can be blamed or counted for each.
  proof rises(key, case.steps, case.steps.size)
  named = ending(key, case.steps) else panic("a path ends at a species")
  match first_wrong_turn(key, case.species, case.steps) {
    some(at) => Verdict { named, on_track: case.steps[..at + 1], wrong_turn: case.steps[at] }
    none => Verdict { named, on_track: case.steps, wrong_turn: none }
  }
}

fn add_verdict(edit tallies: List<Tally>, verdict: Verdict) {
  proved require is_rising(verdict.on_track)
  claim tallies.size == (old tallies).size
  claim every index, tally in tallies {
    tally.reached == (old tallies)[index].reached + Int(verdict.reached(index + 1))
      and tally.wrong == (old tallies)[index].wrong + Int(verdict.blames(index + 1))
  }

  claim tallies.sum(it => it.wrong)
    == (old tallies).sum(it => it.wrong) + Int(verdict.wrong_turn is not none)

  for step in verdict.on_track { tallies[step.question - 1].reached += 1 }
  if verdict.wrong_turn is some(step) { tallies[step.question - 1].wrong += 1 }
}

// A path can't come to a question twice, since leads only go forward.
proof fn rises(key: Key, steps: [Step], end: Size) {
  require is_path(key, steps, none) and end <= steps.size
  claim is_rising(steps[..end])

  if end > 1 { rises(key, steps, end - 1) }
}

spec fn is_rising(steps: [Step]) -> Bool {
  every j in 0..steps.size {
    every i in 0..j { steps[i].question < steps[j].question }
  }
}
