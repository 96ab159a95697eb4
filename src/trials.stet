// Starting a trial, and listing a user's own.
import server/backend { Tx, User }
import ./access
import ./state { Instructions, State, Title, Trial }

pub data Details { title: Title, instructions: Instructions = "" }

pub data Summary { key id: Text, details: Details }

fn details_of(trial: Trial) -> Details {
  Details { title: trial.title, instructions: trial.instructions }
}

export query mine(user: User, db: State) -> List<Summary> {
  access.authored_trials(db, user).map(((id, trial)) => Summary { id, details: details_of(trial) })
}

// Returns the new trial's id.
export mutation create(user: User, edit db: State, edit tx: Tx, details: Details) -> Text {
  id = tx.new_id()
  Details { title, instructions } = details
  db.trials.insert(id, Trial { author_id: user.id, title, instructions })
  id
}
