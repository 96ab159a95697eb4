// A path that's under way, and the moves that a volunteer can make on it.
import storage
import ../../share/keys { Key, Side, Species }
import ../../share/paths { Step, next_target }

// What the volunteer has before them.
pub type Place = choosing(question: Int) | stopping(question: Int) | arrived(Species)

pub type Move = choose(Side) | doubt | stop | go_back | back_to(step_count: Int)

// One volunteer's way through the key with beetle `number`. `is_unsure` is about the question that
// they're at. It's the caller's var, since a reload only puts back a checkbox that's tied to one.
pub helper unsent_path(
  id: Str,
  number: Int,
  current_key: Key,
  is_sent: Bool,
  is_unsure: Bool,
  on.set_unsure: Bool,
) {
  // This survives a reload, but not a sign-out. In the address, it would stay in the browser's
  // history for the next volunteer at a shared computer.
  live stored = storage.slot("path {id} {number}", Text(""), area: :session)
  var is_stopping = false

  pub live steps = read(current_key, @stored.value)

  pub live place: Place = match next_target(current_key, @steps) {
    :question(question) if @is_stopping => :stopping(question)
    :question(question) => :choosing(question)
    :species(name) => :arrived(name)
    :undecided => panic("every lead of a frozen key goes somewhere")
  }

  // Someone who withdraws a path then starts again from the first question.
  task forget_sent_steps {
    run while is_sent

    keep_steps([])
  }

  pub fn make(move: Move) {
    if is_sent { return }
    match (@place, move) {
      (:choosing(question), :choose(side)) =>
        keep_steps(@steps + [Step { question, side, is_unsure }])
      (:choosing(_), :doubt) => on.set_unsure(not is_unsure)
      (:choosing(_), :stop) => @is_stopping = true
      (:stopping(_), :go_back) => @is_stopping = false
      (_, :go_back) => keep_steps(@steps[..max(0, @steps.size - 1)])
      (_, :back_to(step_count)) => keep_steps(@steps[..step_count])
      (:stopping(_) | :arrived(_), :choose(_) | :doubt | :stop) => {}
    }
  }

  fn keep_steps(kept: [Step]) {
    @stored.set(write(kept))
    on.set_unsure(false)
    @is_stopping = false
  }
}

// The browser stores a letter for each lead that was taken, in capitals if the volunteer was
// unsure, as in "baB".
fn write(steps: [Step]) -> Text {
  steps
    .map(step => if step.is_unsure { step.side.name.upper_ascii() } else { Text(step.side.name) })
    .join("")
}

// Stored text can be edited, so this stops at the first letter that doesn't fit the key.
fn read(key: Key, letters: Str) -> List<Step> {
  var steps = List<Step>()
  for letter in letters.chars {
    :question(question) = next_target(key, steps) else break
    if letter is not 'a' | 'b' | 'A' | 'B' { break }
    steps.push(Step {
      question,
      side: if letter is 'a' | 'A' { :a } else { :b },
      is_unsure: letter is 'A' | 'B',
    })
  }

  steps
}
