// Who may see and do what. Queries and mutations get their rows from these functions, and don't
// test the user themselves.
import calls
import server/backend { User }
import server/private_rows
import ../share/keys { Species }
import ./state { State, Trial }

// The trials that the user wrote, by id, newest first.
pub fn authored_trials(db: State, user: User) -> List<(Text, Trial)> {
  db.trials.all_with_key(it => it.author, user.id).reversed().to_list()
}

// A stranger gets the same answer as for a trial that doesn't exist.
pub fn trial(db: State, user: User, id: Str) -> Trial {
  if db.trials.get(id) is some(saved) and saved.author_id == user.id { return saved }
  fail calls.not_found("There's no such trial, or you aren't part of it.")
}

// Each of a trial's beetles' true species, by number.
pub fn true_species(db: State, user: User, id: Str) -> Map<Int, Species> {
  claim if succeeds { db.is_author(user.id, id) }

  _ = trial(db, user, id)
  reader = private_rows.read_as(id)
  Map.of(db.beetles.all().under(id).to_list(), (((_, number), stored)) => {
    (number, stored.read(reader) else panic("a beetle's owner is its trial"))
  })
}
