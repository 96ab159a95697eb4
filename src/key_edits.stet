// Reading a trial's key, and writing it, either a question at a time or all at once as text.
import calls { Edit, Seen }
import server/backend { User }
import ../share/key_text
import ../share/keys { Key, Lead, Question, Side, Wording, lead_label, max_questions, tidy }
import ../share/question_fields { LeadFields, QuestionFields }
import ./access
import ./renumbering
import ./state { State, Trial }

// A number alone doesn't say which question an edit is for, since it can pass to another one.
pub data QuestionId { number: Int, generation: Int }

pub data EditableKey { key: Key, question_ids: List<QuestionId> }

export query current(user: User, db: State, id: Text) -> Key {
  access.trial(db, user, id, :see_key).key
}

export query with_ids(user: User, db: State, id: Text) -> EditableKey {
  trial = access.trial(db, user, id, :see_key)
  question_ids = List.filled_by(trial.key.questions.size, index => id_at(trial, index + 1))
  EditableKey { key: trial.key, question_ids }
}

export mutation set_text(user: User, edit db: State, id: Text, text: Edit<Text>) -> Text {
  trial = access.trial(db, user, id, :edit_key)
  typed = text.over(key_text.write(trial.key))
  key = key_text.parse(typed) catch error { fail calls.invalid(error.message()) }
  db.trials.put(id, renumbered(trial, key, it => renumbering.stays_in_place(trial.key, key, it)))
  key_text.write(key)
}

// `number` is the one that the author was shown for the new question, which her leads rely on.
export mutation add_question(
  user: User,
  edit db: State,
  id: Text,
  number: Int,
  fields: QuestionFields,
) {
  trial = access.trial(db, user, id, :edit_key)
  check_has_room(trial.key)
  if number != trial.key.questions.size + 1 { fail key_has_changed() }
  var questions = copy trial.key.questions
  questions.push(read_question(number, fields))
  db.trials.put(id, Trial { ..trial, key: Key { questions } })
}

export mutation update_question(
  user: User,
  edit db: State,
  id: Text,
  opened: QuestionId,
  change: Edit<QuestionFields>,
) -> QuestionFields {
  // The edit changes no question but the one that was opened.
  claim if succeeds {
    (old db).trials.row(id) is some(before)
      and db.trials.row(id) is some(after)
      and after.key.questions.size == before.key.questions.size
      and every index, question in before.key.questions {
        after.key.questions[index] == question or id_at(before, index + 1) == opened
      }
  }

  trial = access.trial(db, user, id, :edit_key)
  number = opened.number
  saved = trial.key.question(number) else fail key_has_changed()
  if opened != id_at(trial, number) { fail key_has_changed() }
  question = read_question(number, change.over(QuestionFields(saved)))
  var questions = copy trial.key.questions
  questions[number - 1] = question
  db.trials.put(id, Trial { ..trial, key: Key { questions } })
  QuestionFields(question)
}

// Returns the new question's id.
export mutation insert_question(
  user: User,
  edit db: State,
  id: Text,
  seen: Seen<Key>,
  number: Int,
) -> QuestionId {
  claim if succeeds { keeps_ids_only_before(old db, db, id, number) }

  trial = access.trial(db, user, id, :edit_key)
  seen.check_unchanged(trial.key)
  check_has_room(trial.key)
  if trial.key.question(number) is none { fail key_has_changed() }
  changed = renumbered(trial, renumbering.with_blank_question(trial.key, number), it => it < number)
  db.trials.put(id, changed)
  id_at(changed, number)
}

export mutation remove_question(
  user: User,
  edit db: State,
  id: Text,
  seen: Seen<Key>,
  number: Int,
) {
  claim if succeeds { keeps_ids_only_before(old db, db, id, number) }

  trial = access.trial(db, user, id, :edit_key)
  seen.check_unchanged(trial.key)
  if trial.key.question(number) is none { fail key_has_changed() }
  key = renumbering.without_question(trial.key, number)
  db.trials.put(id, renumbered(trial, key, it => it < number))
}

// The questions before `first_moved` keep their ids, and the ids of the rest go out of use.
spec fn keeps_ids_only_before(before: State, after: State, id: Str, first_moved: Int) -> Bool {
  before.trials.row(id) is some(was)
    and after.trials.row(id) is some(now)
    and every number in 1..=was.key.questions.size {
      if number < first_moved {
        id_at(now, number) == id_at(was, number)
      } else {
        id_at(now, number).generation > id_at(was, number).generation
      }
    }
}

fn id_at(trial: Trial, number: Int) -> QuestionId {
  QuestionId { number, generation: trial.generations.get(number) else 0 }
}

// The trial with a new key, in which only the questions that have stayed in place keep their ids.
fn renumbered(trial: Trial, key: Key, has_stayed: fn(Int) -> Bool) -> Trial {
  var generations = copy trial.generations
  for number in 1..=trial.key.questions.size {
    invariant every other: Int {
      (generations.get(other) else 0)
        == id_at(trial, other).generation
          + if 1 <= other < number and not has_stayed(other) { 1 } else { 0 }
    }

    if not has_stayed(number) { generations.get_or_insert(number, 0) += 1 }
  }

  Trial { ..trial, key, generations }
}

fn key_has_changed() -> calls.CallError {
  calls.invalid("The key's numbering has changed. Check the numbers, and try again.")
}

fn check_has_room(key: Key) {
  if key.questions.size >= max_questions {
    fail calls.invalid("A key can have up to {max_questions} questions.")
  }
}

fn read_question(number: Int, fields: QuestionFields) -> Question {
  Question { a: read_lead(number, :a, fields.a), b: read_lead(number, :b, fields.b) }
}

fn read_lead(number: Int, side: Side, fields: LeadFields) -> Lead {
  label = "Lead {lead_label(number, side)}"
  wording = Wording.of(tidy(fields.wording)) else fail calls.invalid("{label} is too long.")
  if key_text.has_separator(tidy(fields.target)) {
    fail calls.invalid("{label} needs just a number or a species, with no dots or arrow.")
  }

  target = key_text.read_target(fields.target)
    else fail calls.invalid("{label} ends with a name that's too long for a species.")
  if not target.is_after(number) {
    fail calls.invalid("{label} has to go to a question after {number}, or to a species.")
  }

  Lead { wording, target }
}
