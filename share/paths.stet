// The path that a volunteer takes through a key.
import ./keys { Key, Side, Species, Target }

pub data Step { question: Int, side: Side, is_unsure: Bool = false }

pub type Note = Text where it.char_count() <= 1_000, "Keep the note to 1,000 characters."

pub fn Step.label(self) -> Text { "{@question}{@side.name}" }

// Writes steps as "1b 3a? 4b", where a question mark means that the volunteer was unsure.
pub fn write(steps: [Step]) -> Text {
  steps.map(step => if step.is_unsure { "{step.label()}?" } else { step.label() }).join(" ")
}

// Where this step's lead goes.
pub fn Step.target(self, key: Key) -> Target {
  question = key.question(@question) else return :undecided
  question.lead(@side).target
}

// Whether these steps start at question 1, follow the key, and end at a species.
pub fn is_path(key: Key, steps: [Step]) -> Bool {
  steps.first()?.question == 1
    and every i in 1..steps.size { steps[i - 1].target(key) == :question(steps[i].question) }
    and ending(key, steps) is not none
}

// The species that the last step names, if it names one.
pub fn ending(key: Key, steps: [Step]) -> Species? {
  last = try steps.last()
  if last.target(key) is :species(name) { name } else { none }
}
