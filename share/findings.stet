// What a closed trial found, as the server sends it and the page reads it.
import fields
import ./keys { Side, Species }

pub data Report {
  attempt_count: Int,
  correct_count: Int,
  astray_count: Int,
  stuck_count: Int,
  questions: List<QuestionResult>,  // in the key's order
  most_misleading: List<QuestionResult>,
  confusions: List<Confusion>,
  beetles: List<BeetleResult>,
}

// These count only the attempts that reached the question on track. `wrong_by_a` is how many of the
// wrong ones took lead a.
pub data QuestionResult {
  key number: Int,
  reached: Int,
  wrong: Size,
  wrong_by_a: Int,
  stuck: Size,
  unsure: Int,
}

// A question's error rate is this many out of the attempts that reached it on track.
pub fn QuestionResult.blamed(self) -> Int { @wrong + @stuck }

// How many of the wrong turns took that lead.
pub fn QuestionResult.wrong_by(self, side: Side) -> Int {
  if side is :a { @wrong_by_a } else { @wrong - @wrong_by_a }
}

// Two species, and how often each was named as the other. `first` is the one mistaken more often.
pub data Confusion {
  first: Species,
  second: Species,
  first_as_second: Int,
  second_as_first: Int,
  blamed_questions: List<Int>,
}

// `rival` is another species that most whole paths named, which may mean that the label is wrong.
pub data BeetleResult {
  key number: Int,
  species: Species,
  attempts: Int,
  correct: Int,
  stuck: Int,
  rival: Species?,
}

pub BeetleResult is fields.Fields
