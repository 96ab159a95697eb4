// The author's list of beetles, with the true species of each.
import calls { Edit, Seen }
import fields
import server/backend { User }
import server/private_rows { Private }
import ../share/keys { Species }
import ./access
import ./account
import ./state { BeetleNumber, State, Trial }
import ./wrong_turns { can_key_out, reaches }

pub data Beetle { key number: Int, species: Species, holder: Text?, attempt_count: Int }

pub Beetle is fields.Fields

const max_beetles = 500

export query list(user: User, db: State, id: Text) -> List<Beetle> {
  _ = access.trial(db, user, id, :supervise)
  access.true_species(db, user, id).map((number, species) => describe(db, id, number, species))
}

export mutation add(user: User, edit db: State, id: Text, number: BeetleNumber, species: Species) {
  claim if succeeds { db.saved_species(id, number) == species }
  claim db.beetles.differs_only_at((old db).beetles, (id, number))

  check_is_in_key(access.trial(db, user, id, :change_lineup), species)
  if db.beetles.has((id, number)) {
    fail calls.invalid("There's already a beetle {number}.", field: "number")
  }

  if db.beetles.count_under(id) >= max_beetles {
    fail calls.invalid("A trial can have up to {max_beetles} beetles.")
  }

  db.beetles.insert((id, number), Private(id, species))
}

export mutation correct(
  user: User,
  edit db: State,
  id: Text,
  number: Int,
  change: Edit<Species>,
) -> Species {
  claim if succeeds { db.saved_species(id, number) == result }
  claim db.beetles.differs_only_at((old db).beetles, (id, number))

  trial = access.trial(db, user, id, :change_lineup)
  species = change.over(saved_beetle(db, user, id, number).species)
  check_is_in_key(trial, species)
  db.beetles.put((id, number), Private(id, species))
  prove db.saved_species(id, number) is some(saved)
    and (trial.stage is :draft or reaches(trial.key, :question(1), saved))
  species
}

export mutation remove(user: User, edit db: State, id: Text, seen: Seen<Beetle>) {
  _ = access.trial(db, user, id, :change_lineup)
  number = seen.value.number
  seen.check_unchanged(saved_beetle(db, user, id, number))
  if db.attempts_at(id, number) > 0 {
    fail calls.invalid("Beetle {number} has been identified, so it can't be removed.")
  }

  db.loans.remove((id, number))
  db.beetles.remove((id, number))
}

fn saved_beetle(db: State, user: User, id: Str, number: Int) -> Beetle {
  access.check_has_beetle(db, id, number)
  all_species = access.true_species(db, user, id)
  describe(db, id, number, all_species.get(number) else panic("it was just found"))
}

fn describe(db: State, id: Str, number: Int, species: Species) -> Beetle {
  holder = db.loans.get((id, number)).map(person => account.name_of(db, person))
  Beetle { number, species, holder, attempt_count: db.attempts_at(id, number) }
}

// With a species that the key can't reach, there would be no right path to compare with. A draft
// only has to name it, since the leads to it may not be written yet.
fn check_is_in_key(trial: Trial, species: Species) {
  claim if trial.stage is not :draft { succeeds == reaches(trial.key, :question(1), species) }

  is_in_key = if trial.stage is :draft {
    trial.key.species().has(species)
  } else {
    can_key_out(trial.key, species)
  }

  if not is_in_key { fail calls.invalid("The key doesn't lead to {species}.") }
}
