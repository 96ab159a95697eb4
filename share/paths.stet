// The path that a volunteer takes through a key.
import ./keys { Key, Side, Species, Target, lead_label }

pub data Step { question: Int, side: Side, is_unsure: Bool = false }

// Why a volunteer couldn't answer a question.
pub table Reason  | label: Str {
  missing_part    | "The part is missing or hidden"
  unclear_wording | "I don't understand the wording"
  neither_fits    | "Neither lead fits"
  both_fit        | "Both leads fit"
}

// A path that has one of these ends at that question, and not at a species.
pub data Stop { question: Int, reason: Reason }

pub type Note = Text where it.char_count() <= 1_000, "Keep the note to 1,000 characters."

pub fn Step.label(self) -> Text { lead_label(@question, @side) }

// Writes steps as "1b 3a? 4b", where a question mark means that the volunteer was unsure.
pub fn write(steps: [Step]) -> Text {
  steps.map(step => if step.is_unsure { "{step.label()}?" } else { step.label() }).join(" ")
}

// The scoring and its claims both call the next five functions, so a slip in one would change
// both. Their own claims therefore read the key directly, and call no other code.

// Where this step's lead goes.
pub fn Step.target(self, key: Key) -> Target {
  claim if 1 <= @question <= key.questions.size {
    leads_to(key, self, result)
  } else {
    result is :undecided
  }

  question = key.question(@question) else return :undecided
  question.lead(@side).target
}

// The question to answer next, or the species that the steps have come to.
pub fn next_target(key: Key, steps: [Step]) -> Target {
  claim if steps.size == 0 {
    result == :question(1)
  } else {
    every it: Target {
      if leads_to(key, steps[steps.size - 1], it) { result == it }
    }
  }

  if steps.last() is some(last) { last.target(key) } else { :question(1) }
}

// Whether these steps start at question 1 and follow the key, for as far as they go.
pub fn follows(key: Key, steps: [Step]) -> Bool {
  claim result
    == (steps.size == 0
      or (steps[0].question == 1 and every i in 0..steps.size - 1 {
        leads_to(key, steps[i], :question(steps[i + 1].question))
      }))

  steps.is_empty()
    or (steps[0].question == 1
      and every i in 1..steps.size { steps[i - 1].target(key) == :question(steps[i].question) })
}

// Whether these steps follow the key to the question of their stop, or with no stop, to a species.
pub fn is_path(key: Key, steps: [Step], stop: Stop?) -> Bool {
  claim result
    == (follows(key, steps) and match stop {
      none => steps.size > 0
        and any name: Species { leads_to(key, steps[steps.size - 1], :species(name)) }
      some(it) => 1 <= it.question <= key.questions.size
        and if steps.size == 0 {
          it.question == 1
        } else {
          leads_to(key, steps[steps.size - 1], :question(it.question))
        }
    })

  if not follows(key, steps) { return false }
  number = stop?.question else return ending(key, steps) is not none
  next_target(key, steps) == :question(number) and key.question(number) is not none
}

// The species that the last step names, if it names one.
pub fn ending(key: Key, steps: [Step]) -> Species? {
  claim every name: Species {
    (result == name) == (steps.size > 0 and leads_to(key, steps[steps.size - 1], :species(name)))
  }

  last = try steps.last()
  if last.target(key) is :species(name) { name } else { none }
}

// Whether the key has this step's lead, and prints `target` at the end of it.
spec fn leads_to(key: Key, step: Step, target: Target) -> Bool {
  1 <= step.question <= key.questions.size and match step.side {
    :a => key.questions[step.question - 1].a.target == target
    :b => key.questions[step.question - 1].b.target == target
  }
}
