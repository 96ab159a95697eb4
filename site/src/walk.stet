// A path that's under way, as the browser stores it. It has a letter for each lead that was taken,
// in capitals if the volunteer was unsure, as in "baB".
import ../../share/keys { Key }
import ../../share/paths { Step, next_target }

pub fn write(steps: [Step]) -> Text {
  steps
    .map(step => if step.is_unsure { step.side.name.upper_ascii() } else { Text(step.side.name) })
    .join("")
}

// Stored text can be edited, so this stops at the first letter that doesn't fit the key.
pub fn read(key: Key, letters: Str) -> List<Step> {
  var steps = List<Step>()
  for letter in letters.chars {
    :question(question) = next_target(key, steps) else break
    if letter is not 'a' | 'b' | 'A' | 'B' { break }
    steps.push(Step {
      question,
      side: if letter is 'a' | 'A' { :a } else { :b },
      is_unsure: letter is 'A' | 'B',
    })
  }

  steps
}
