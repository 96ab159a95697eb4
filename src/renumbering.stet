// Adding or removing a question in the middle of a key. The later questions get new numbers, and
// the leads that go to them follow.
import ../share/keys { Key, Lead, Question, Target, max_questions }

// The blank question gets `number`, and the one that had it moves down.
pub fn with_blank_question(key: Key, number: Int) -> Key {
  require 1 <= number <= key.questions.size < max_questions

  var questions = retarget(key, next => if next < number { next } else { next.checked_add(1) })
  questions.insert(number - 1, Question {})
  Key { questions }
}

// A lead that went to the removed question is left undecided.
pub fn without_question(key: Key, number: Int) -> Key {
  require 1 <= number <= key.questions.size

  var questions = retarget(key, next => {
    if next == number { return none }
    if next < number { next } else { next - 1 }
  })

  _ = questions.remove(number - 1)
  Key { questions }
}

fn retarget(key: Key, new_number: fn(Int) -> Int?) -> List<Question> {
  key.questions.map(question => Question {
    a: retarget_lead(question.a, new_number),
    b: retarget_lead(question.b, new_number),
  })
}

fn retarget_lead(lead: Lead, new_number: fn(Int) -> Int?) -> Lead {
  :question(next) = lead.target else return lead
  target: Target = if new_number(next) is some(number) { :question(number) } else { :undecided }
  Lead { ..lead, target }
}
