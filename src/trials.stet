// Starting a trial, describing it, and listing a user's own.
import calls { Edit, Seen }
import server/backend { Tx, User }
import ../share/keys { Key }
import ./access
import ./account
import ./state { Instructions, State, Title, Trial, max_trials_a_day }

pub type Stage = state.Stage

pub data Details { title: Title, instructions: Instructions = "" }

pub data Summary {
  key id: Text,
  details: Details,
  author: Text,
  is_author: Bool,
  stage: Stage,
  beetle_count: Int,
  volunteer_count: Int,
  attempt_count: Int,  // For a volunteer, this counts only their own.
}

fn details_of(trial: Trial) -> Details {
  Details { title: trial.title, instructions: trial.instructions }
}

fn summarize(db: State, user: User, id: Str) -> Summary {
  trial = access.trial(db, user, id, :see_trial)
  is_author = access.part_in(db, user, id) == :author
  Summary {
    id,
    details: details_of(trial),
    author: account.name_of(db, trial.author_id),
    is_author,
    stage: trial.stage,
    beetle_count: db.beetles.count_under(id),
    volunteer_count: db.volunteers.count_under(id),
    attempt_count: if is_author {
      db.attempts.count_under(id)
    } else {
      db.attempts.count_under((id, user.id))
    },
  }
}

export query mine(user: User, db: State) -> List<Summary> {
  access.trial_ids(db, user).map(id => summarize(db, user, id))
}

export query one(user: User, db: State, id: Text) -> Summary { summarize(db, user, id) }

// Returns the new trial's id.
export mutation create(user: User, edit db: State, edit tx: Tx, details: Details) -> Text {
  add_draft(user, edit db, edit tx, details, Key {})
}

// Starts a new trial with a copy of a closed one's key and figures, and returns its id.
export mutation revise(user: User, edit db: State, edit tx: Tx, id: Text) -> Text {
  trial = access.trial(db, user, id, :wrap_up)
  title = Title.of("{trial.title} (revised)") else trial.title
  next_id = add_draft(user, edit db, edit tx, Details { ..details_of(trial), title }, trial.key)
  for ((_, number), figure) in db.figures.all().under(id).to_list() {
    db.figures.put((next_id, number), figure)
  }

  next_id
}

fn add_draft(user: User, edit db: State, edit tx: Tx, details: Details, key: Key) -> Text {
  if db.new_trial_count(user.id, tx.now) >= max_trials_a_day {
    fail calls.invalid(
      "You can start up to {max_trials_a_day} trials a day. Try again tomorrow, or delete a new draft."
    )
  }

  (id, invitation_code) = (tx.new_id(), tx.new_id())
  Details { title, instructions } = details
  db.trials.insert(id, Trial {
    author_id: user.id,
    title,
    instructions,
    invitation_code,
    key,
    created_at: tx.now,
  })

  id
}

export mutation describe(user: User, edit db: State, id: Text, change: Edit<Details>) -> Details {
  trial = access.trial(db, user, id, :supervise)
  details = change.over(details_of(trial))
  db.trials.put(id, Trial { ..trial, title: details.title, instructions: details.instructions })
  details
}

export mutation delete(user: User, edit db: State, seen: Seen<Summary>) {
  id = seen.value.id
  _ = access.trial(db, user, id, :delete)
  seen.check_unchanged(summarize(db, user, id))
  _ = db.volunteers.remove_range(:under(id))
  _ = db.figures.remove_range(:under(id))
  _ = db.loans.remove_range(:under(id))
  _ = db.beetles.remove_range(:under(id))
  db.trials.remove(id)
}
