// Moving a trial from a draft to testing, and then closing it. Neither step can be undone.
import calls { Seen }
import server/backend { User }
import server/private_rows
import ../share/key_checks
import ../share/keys { Key }
import ./access
import ./state { State, Trial }
import ./wrong_turns { can_key_out }

// What the author has to mend before testing can start.
pub data Obstacles { in_key: List<Text>, in_beetles: List<Text> }

export query obstacles(user: User, db: State, id: Text) -> Obstacles {
  find_obstacles(db, user, id, access.trial(db, user, id, :supervise).key)
}

fn find_obstacles(db: State, user: User, id: Str, key: Key) -> Obstacles {
  claim if succeeds and result.in_key.is_empty() { key_checks.is_finished(key) }
  claim if succeeds and result.in_beetles.is_empty() {
    every _, species in state.read_species(db.beetles, private_rows.read_as(id)) {
      can_key_out(key, species)
    }
  }

  all_species = access.true_species(db, user, id)
  var in_beetles = List<Text>()
  if all_species.size == 0 { in_beetles.push("There are no beetles yet.") }
  for number, species in all_species {
    if not can_key_out(key, species) {
      in_beetles.push("The key doesn't lead to {species}, which is beetle {number}.")
    }
  }

  Obstacles { in_key: key_checks.problems(key).map(problem => problem.message()), in_beetles }
}

export mutation start_testing(user: User, edit db: State, id: Text, seen: Seen<Key>) {
  claim if succeeds {
    db.trials.row(id) is some(started) and started.key == seen.value
  }

  trial = access.trial(db, user, id, :start_testing)
  seen.check_unchanged(trial.key)
  found = find_obstacles(db, user, id, trial.key)
  if (found.in_key.first() else found.in_beetles.first()) is some(obstacle) {
    fail calls.invalid("Testing can't start yet. {obstacle}")
  }

  db.trials.put(id, Trial { ..trial, stage: :testing })
}

export mutation close(user: User, edit db: State, id: Text) {
  claim succeeds == ((old db).is_author(user.id, id) and (old db).stage_of(id) == :testing)
  claim if succeeds { db.stage_of(id) == :closed }

  trial = access.trial(db, user, id, :close)
  db.trials.put(id, Trial { ..trial, stage: :closed })
}
