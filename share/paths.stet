// The path that a volunteer takes through a key.
import ./keys { Key, Side, Species, Target }

pub data Step { question: Int, side: Side, is_unsure: Bool = false }

pub type Note = Text where it.char_count() <= 1_000, "Keep the note to 1,000 characters."

pub fn Step.label(self) -> Text { "{@question}{@side.name}" }

// Writes steps as "1b 3a? 4b", where a question mark means that the volunteer was unsure.
pub fn write(steps: [Step]) -> Text {
  steps.map(step => if step.is_unsure { "{step.label()}?" } else { step.label() }).join(" ")
}

// The scoring and its claims both call the next three functions, so a slip in one would change
// both. Their own claims therefore read the key directly, and call no code.

// Where this step's lead goes.
pub fn Step.target(self, key: Key) -> Target {
  claim if 1 <= @question <= key.questions.size {
    leads_to(key, self, result)
  } else {
    result is :undecided
  }

  question = key.question(@question) else return :undecided
  question.lead(@side).target
}

// Whether these steps start at question 1, follow the key, and end at a species.
pub fn is_path(key: Key, steps: [Step]) -> Bool {
  claim result
    == (steps.size > 0
      and steps[0].question == 1
      and every i in 0..steps.size - 1 { leads_to(key, steps[i], :question(steps[i + 1].question)) }
      and any name: Species { leads_to(key, steps[steps.size - 1], :species(name)) })

  steps.first()?.question == 1
    and every i in 1..steps.size { steps[i - 1].target(key) == :question(steps[i].question) }
    and ending(key, steps) is not none
}

// The species that the last step names, if it names one.
pub fn ending(key: Key, steps: [Step]) -> Species? {
  claim every name: Species {
    (result == name) == (steps.size > 0 and leads_to(key, steps[steps.size - 1], :species(name)))
  }

  last = try steps.last()
  if last.target(key) is :species(name) { name } else { none }
}

// Whether the key has this step's lead, and prints `target` at the end of it.
spec fn leads_to(key: Key, step: Step, target: Target) -> Bool {
  1 <= step.question <= key.questions.size and match step.side {
    :a => key.questions[step.question - 1].a.target == target
    :b => key.questions[step.question - 1].b.target == target
  }
}
