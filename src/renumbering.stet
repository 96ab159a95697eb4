// Adding or removing a question in the middle of a key. The later questions get new numbers, and
// the leads that go to them follow. A key that's saved as text may have been renumbered by hand.
import ../share/keys { Key, Lead, Question, Side, Target, max_questions }

// The blank question gets `number`, and the one that had it moves down.
pub fn with_blank_question(key: Key, number: Int) -> Key {
  require 1 <= number <= key.questions.size < max_questions

  var questions = retarget(key, next => if next < number { next } else { next.checked_add(1) })
  questions.insert(number - 1, Question {})
  Key { questions }
}

// A lead that went to the removed question is left undecided.
pub fn without_question(key: Key, number: Int) -> Key {
  require 1 <= number <= key.questions.size

  var questions = retarget(key, next => {
    if next == number { return none }
    if next < number { next } else { next - 1 }
  })

  _ = questions.remove(number - 1)
  Key { questions }
}

// Whether it's clear, from the two keys alone, that this number still belongs to the same question.
pub fn stays_in_place(before: Key, after: Key, number: Int) -> Bool {
  (some(was), some(now)) = (before.question(number), after.question(number)) else return false
  (was == now and is_distinctive(before, was) and is_distinctive(after, now))
    or differs_in_one_part_at_most(before, after)
}

// Renumbering changes where leads go, so only the wording can tell a question from the others.
fn is_distinctive(key: Key, question: Question) -> Bool {
  key.questions.count(it => {
    it.a.wording == question.a.wording and it.b.wording == question.b.wording
  }) == 1
}

// A part is one lead's wording, or where it goes. With any more, a question may have been replaced.
fn differs_in_one_part_at_most(before: Key, after: Key) -> Bool {
  if before.questions.size != after.questions.size { return false }
  var differences = 0
  for index, question in before.questions {
    for side in Side.all {
      (was, now) = (question.lead(side), after.questions[index].lead(side))
      if was.wording != now.wording { differences += 1 }
      if was.target != now.target { differences += 1 }
    }
  }

  differences <= 1
}

fn retarget(key: Key, new_number: fn(Int) -> Int?) -> List<Question> {
  key.questions.map(question => Question {
    a: retarget_lead(question.a, new_number),
    b: retarget_lead(question.b, new_number),
  })
}

fn retarget_lead(lead: Lead, new_number: fn(Int) -> Int?) -> Lead {
  :question(next) = lead.target else return lead
  target: Target = if new_number(next) is some(number) { :question(number) } else { :undecided }
  Lead { ..lead, target }
}
