// Finding where a path first went wrong. An attempt is on track for as long as the key can still
// take it to the true species, and its first wrong turn is the step that rules that species out.
import ../share/keys { Key, Target }
import ../share/paths { Step, ending, follows, next_target }

// Whether some series of answers leads from `target` to `species`.
pub spec fn reaches(key: Key, target: Target, species: Str) -> Bool {
  decreases if target is :question(number) { max(0, key.questions.size + 1 - number) } else { 0 }

  match target {
    :undecided => false
    :species(name) => name == species
    :question(number) => key.question(number) is some(question)
      and (reaches(key, question.a.target, species) or reaches(key, question.b.target, species))
  }
}

pub fn can_key_out(key: Key, species: Str) -> Bool {
  claim result == reaches(key, :question(1), species)

  is_on_track(questions_reaching(key, species), :question(1), species)
}

// Returns the position of the first wrong turn among the steps.
pub fn first_wrong_turn(key: Key, species: Str, steps: [Step]) -> Size? {
  require follows(key, steps) and can_key_out(key, species)

  // There's a wrong turn exactly when the path ends at the wrong species, or at a question that
  // can't lead to the right one.
  claim if ending(key, steps) is some(named) { (result is none) == (named == species) }
  claim (result is none) == reaches(key, next_target(key, steps), species)

  // The attempt was on track at every question up to that one, and at none after it.
  claim every i, step in steps {
    reaches(key, :question(step.question), species) == (i <= (result else steps.size))
  }

  // No question is blamed unfairly. The lead that was taken can't reach the true species, and the
  // other one can.
  claim if result is some(at) {
    at < steps.size
      and not reaches(key, steps[at].target(key), species)
      and reaches(key, Step { ..steps[at], side: steps[at].side.other() }.target(key), species)
  }

  reaching = questions_reaching(key, species)
  for at, step in steps {
    if not is_on_track(reaching, step.target(key), species) {
      proof stays_lost(key, species, steps, at)
      return at
    }
  }

  none
}

// After a wrong turn, no later step gets back on track.
proof fn stays_lost(key: Key, species: Str, steps: [Step], at: Size) {
  require follows(key, steps) and at < steps.size
  require not reaches(key, steps[at].target(key), species)
  claim every i in at..steps.size { not reaches(key, steps[i].target(key), species) }
  decreases steps.size - at

  if at + 1 < steps.size { stays_lost(key, species, steps, at + 1) }
}

// Whether each question can lead to `species`. Leads only go forward, so one pass from the end
// settles them all, however often the key's branches rejoin.
fn questions_reaching(key: Key, species: Str) -> List<Bool> {
  claim result.size == key.questions.size
  claim every i in 0..result.size { result[i] == reaches(key, :question(i + 1), species) }

  var reaching = List.filled(key.questions.size, false)
  for index, question in reverse key.questions {
    reaching[index] = is_on_track(reaching, question.a.target, species)
      or is_on_track(reaching, question.b.target, species)
  }

  reaching
}

fn is_on_track(reaching: [Bool], target: Target, species: Str) -> Bool {
  match target {
    :undecided => false
    :species(name) => name == species
    :question(number) => 1 <= number <= reaching.size and reaching[number - 1]
  }
}
