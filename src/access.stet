// Who may see and do what. Queries and mutations get their rows from these functions, and don't
// test the user themselves.
import calls
import server/backend { User }
import server/private_rows
import ../share/keys { Species }
import ./account
import ./state { Attempt, AttemptId, Stage, State, Trial, opened, read_species }

pub type Part = author | volunteer

pub type Action =
  | see_trial
  | see_key
  | see_species
  | see_results
  | see_tray
  | identify
  | leave
  | supervise  // This is the author's own desk, such as the title and the list of volunteers.
  | edit_key
  | delete
  | change_lineup  // This covers the beetles and the volunteers, which the results depend on.
  | start_testing
  | close
  | wrap_up  // This is what the author does after closing, such as starting the next draft.

pub const has_closed = "This trial has closed."

// Why someone may not do this, or none if they may. The first row that matches wins.
table refusal(action: Action, part: Part, stage: Stage) -> Str? {
  :see_trial             | _          | _                   => none
  :see_key               | :volunteer | :draft              => "You'll see the key once testing starts."
  :see_key               | _          | _                   => none
  :see_species           | :volunteer | :draft or :testing  => "The true species are hidden until closing."
  :see_species           | _          | _                   => none
  :see_results           | _          | :draft or :testing  => "The results are sealed until the trial closes."
  :see_results           | _          | :closed             => none
  :see_tray or :identify | :author    | _                   => "You know the answers, so you can't take part."
  :see_tray or :identify | :volunteer | :draft              => "Testing hasn't started yet."
  :identify              | :volunteer | :closed             => has_closed
  :see_tray or :identify | :volunteer | _                   => none
  :leave                 | :author    | _                   => "You can't leave your own trial."
  :leave                 | :volunteer | _                   => none
  _                      | :volunteer | _                   => "Only the key's author can do that."
  :supervise             | :author    | _                   => none
  :edit_key              | :author    | :testing or :closed => "The key is frozen, since testing has started."
  :delete                | :author    | :testing or :closed => "Only a draft can be deleted."
  :start_testing         | :author    | :testing            => "Testing has already started."
  :close                 | :author    | :draft              => "Testing hasn't started yet."
  :wrap_up               | :author    | :draft or :testing  => "Close the trial first."
  :wrap_up               | :author    | :closed             => none
  _                      | :author    | :closed             => has_closed
  _                      | :author    | _                   => none
}

// It's none for a stranger.
pub fn part_in(db: State, user: User, id: Str) -> Part? {
  if db.is_author(user.id, id) { return :author }
  if db.volunteers.has((id, user.id)) { :volunteer } else { none }
}

// Returns the trial if `user` may do `action` in it. A stranger gets the same answer as for a trial
// that doesn't exist.
pub fn trial(db: State, user: User, id: Str, action: Action) -> Trial {
  claim if succeeds {
    db.is_author(user.id, id) or db.volunteers.row((id, user.id)) is not none
  }

  claim if succeeds {
    db.trials.row(id) is some(saved) and identical(result, saved)
  }

  // A volunteer gets nothing of the author's, and no more than the trial's summary from a draft.
  claim if succeeds and result.author_id != user.id {
    match result.stage {
      :draft => action is :see_trial | :leave
      :testing => action is :see_trial | :see_key | :see_tray | :identify | :leave
      :closed => action is :see_trial | :see_key | :see_tray | :see_species | :see_results | :leave
    }
  }

  (some(saved), some(part)) = (db.trials.get(id), part_in(db, user, id))
    else fail calls.not_found("There's no such trial, or you aren't part of it.")
  if refusal(action, part, saved.stage) is some(reason) { fail calls.forbidden(reason) }
  saved
}

pub fn check_has_beetle(db: State, id: Str, number: Int) {
  if not db.beetles.has((id, number)) {
    fail calls.not_found("There's no beetle {number} in this trial.")
  }
}

// The ids of the trials that the user wrote or has joined, newest first.
pub fn trial_ids(db: State, user: User) -> List<Text> {
  written = db.trials.all_with_key(it => it.author, user.id).keys()
  joined = db.volunteers.all_with_key(it => it.person, user.id).keys().map(((id, _)) => id)
  (written + joined).sorted().reversed()
}

// The trial that an invitation link is for, and its id.
pub fn invited_to(db: State, code: Str) -> (Text, Trial) {
  db.trials.find(it => it.invitation, code) else fail calls.not_found(
    "That invitation link doesn't work. Ask the key's author for a new one."
  )
}

// Each of a trial's beetles' true species, by number.
pub fn true_species(db: State, user: User, id: Str) -> Map<Int, Species> {
  claim succeeds == (db.is_author(user.id, id) or is_revealed_to(db, user, id))
  claim if succeeds {
    every number: Int { result.get(number) == db.saved_species(id, number) }
  }

  _ = trial(db, user, id, :see_species)
  read_species(db.beetles, private_rows.read_as(id))
}

pub fn own_attempt(db: State, user: User, id: Str, number: Int) -> Attempt? {
  claim (result is not none) == (db.attempts.row((id, user.id, number))?.owner == user.id)
  claim if result is some(attempt) {
    db.attempts.row((id, user.id, number)) is some(stored) and attempt == opened(stored)
  }

  stored = try db.attempts.get((id, user.id, number))
  stored.read(private_rows.read_as(user.id))
}

pub fn all_attempts(db: State, user: User, id: Str) -> List<(AttemptId, Attempt)> {
  claim succeeds == is_revealed_to(db, user, id)
  claim if succeeds { result == db.saved_attempts(id) }

  // Closing one trial never opens a path in another.
  claim if succeeds {
    every (attempt_id, _) in result { is_revealed_to(db, user, attempt_id.0) }
  }

  _ = trial(db, user, id, :see_results)
  db.attempt_rows(id).map(((attempt_id, stored)) => {
    reader = private_rows.read_as(stored.owner)
    (attempt_id, stored.read(reader) else panic("that's its owner's reader"))
  })
}

// It's the key that's on trial, so volunteers aren't told who made a mistake.
pub fn volunteer_name(db: State, user: User, saved: Trial, volunteer_id: Str) -> Text {
  if saved.author_id == user.id { return account.name_of(db, volunteer_id) }
  if volunteer_id == user.id { "You" } else { "A volunteer" }
}

pub spec fn is_revealed_to(db: State, user: User, id: Str) -> Bool {
  db.trials.row(id) is some(saved)
    and saved.stage is :closed
    and (saved.author_id == user.id or db.volunteers.row((id, user.id)) is not none)
}
