// A volunteer's own work. Nothing here reads a true species or anyone else's path, so no answer or
// refusal can give one away.
import calls { Seen }
import server/backend { User }
import server/private_rows { Private }
import ../share/paths { Note, Step, Stop, is_path }
import ./access
import ./state { Attempt, State, opened }

// The page's side of a saved `Attempt`. They're two types so that a field which is added to the
// private row isn't sent to the page, or set by it, until it's added here too.
pub data Answer { steps: List<Step>, note: Note = "", stop: Stop? = none }

fn Answer.of(attempt: Attempt) -> Answer {
  Answer { steps: attempt.steps, note: attempt.note, stop: attempt.stop }
}

fn Answer.to_attempt(self) -> Attempt { Attempt { steps: @steps, note: @note, stop: @stop } }

// A beetle as a volunteer sees it, with their own answer if they've sent one.
pub data CodedBeetle { key number: Int, is_lent_to_me: Bool, answer: Answer? }

export query tray(user: User, db: State, id: Text) -> List<CodedBeetle> {
  _ = access.trial(db, user, id, :see_tray)
  db.beetle_ids(id).map(((_, number)) => coded_beetle(db, user, id, number))
}

export query beetle(user: User, db: State, id: Text, number: Int) -> CodedBeetle {
  _ = access.trial(db, user, id, :see_tray)
  access.check_has_beetle(db, id, number)
  coded_beetle(db, user, id, number)
}

fn coded_beetle(db: State, user: User, id: Str, number: Int) -> CodedBeetle {
  CodedBeetle {
    number,
    is_lent_to_me: db.loans.get((id, number)) == user.id,
    answer: access.own_attempt(db, user, id, number).map(Answer.of),
  }
}

export mutation submit(user: User, edit db: State, id: Text, number: Int, answer: Answer) {
  // A volunteer's first path for a beetle, whole or stopped, is always accepted, and is saved just
  // as it was sent.
  claim succeeds
    == ((old db).trials.row(id) is some(saved)
      and saved.stage is :testing
      and saved.author_id != user.id
      and (old db).volunteers.row((id, user.id)) is not none
      and (old db).beetles.row((id, number)) is not none
      and (old db).attempts.row((id, user.id, number)) is none
      and is_path(saved.key, answer.steps, answer.stop))
  claim if succeeds {
    db.attempts.row((id, user.id, number)) is some(stored)
      and opened(stored).steps == answer.steps
      and opened(stored).note == answer.note
      and opened(stored).stop == answer.stop
  }

  claim db.attempts.differs_only_at((old db).attempts, (id, user.id, number))

  trial = access.trial(db, user, id, :identify)
  access.check_has_beetle(db, id, number)
  if db.attempts.has((id, user.id, number)) {
    fail calls.invalid("You've already sent a path for beetle {number}.")
  }

  if not is_path(trial.key, answer.steps, answer.stop) {
    end = if answer.stop is some(stop) { "question {stop.question}" } else { "a species" }
    fail calls.invalid("Those answers don't follow the key from question 1 to {end}.")
  }

  db.attempts.insert((id, user.id, number), Private(user.id, answer.to_attempt()))
}

export mutation withdraw(user: User, edit db: State, id: Text, seen: Seen<CodedBeetle>) {
  claim if succeeds { db.attempts.row((id, user.id, seen.value.number)) is none }
  claim db.attempts.differs_only_at((old db).attempts, (id, user.id, seen.value.number))

  _ = access.trial(db, user, id, :identify)
  number = seen.value.number
  seen.check_unchanged(coded_beetle(db, user, id, number))
  db.attempts.remove((id, user.id, number))
}
