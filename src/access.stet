// Who may see and do what. Queries and mutations get their rows from these functions, and don't
// test the user themselves.
import server/backend { User }
import ./state { State, Trial }

// The trials that the user wrote, by id, newest first.
pub fn authored_trials(db: State, user: User) -> List<(Text, Trial)> {
  db.trials.all_with_key(it => it.author, user.id).reversed().to_list()
}
