// Starting a trial, describing it, and listing a user's own.
import calls { Edit, Seen }
import server/backend { Tx, User }
import ./access
import ./account
import ./state { Instructions, State, Title, Trial }

pub data Details { title: Title, instructions: Instructions = "" }

pub data Summary { key id: Text, details: Details, author: Text }

fn details_of(trial: Trial) -> Details {
  Details { title: trial.title, instructions: trial.instructions }
}

fn summarize(db: State, id: Str, trial: Trial) -> Summary {
  Summary { id, details: details_of(trial), author: account.name_of(db, trial.author_id) }
}

export query mine(user: User, db: State) -> List<Summary> {
  access.authored_trials(db, user).map(((id, trial)) => summarize(db, id, trial))
}

export query one(user: User, db: State, id: Text) -> Summary {
  summarize(db, id, access.trial(db, user, id))
}

// Returns the new trial's id.
export mutation create(user: User, edit db: State, edit tx: Tx, details: Details) -> Text {
  id = tx.new_id()
  Details { title, instructions } = details
  db.trials.insert(id, Trial { author_id: user.id, title, instructions })
  id
}

export mutation describe(user: User, edit db: State, id: Text, change: Edit<Details>) -> Details {
  trial = access.trial(db, user, id)
  details = change.over(details_of(trial))
  db.trials.put(id, Trial { ..trial, title: details.title, instructions: details.instructions })
  details
}

export mutation delete(user: User, edit db: State, seen: Seen<Summary>) {
  id = seen.value.id
  seen.check_unchanged(summarize(db, id, access.trial(db, user, id)))
  _ = db.beetles.remove_range(:under(id))
  db.trials.remove(id)
}
