// Who may see and do what. Queries and mutations get their rows from these functions, and don't
// test the user themselves.
import calls
import server/backend { User }
import server/private_rows
import ../share/keys { Species }
import ./state { State, Trial }

pub type Part = author | volunteer

pub type Action = see_trial | see_key | see_species | see_roster | manage

// Why someone may not do this, or none if they may. The first row that matches wins.
table refusal(action: Action, part: Part) -> Str? {
  _            | :author    => none
  :see_trial   | :volunteer => none
  :see_key     | :volunteer => "You'll see the key once testing starts."
  :see_species | :volunteer => "The true species are hidden until the trial closes."
  _            | :volunteer => "Only the key's author can do that."
}

// It's none for a stranger.
pub fn part_in(db: State, user: User, id: Str) -> Part? {
  if db.is_author(user.id, id) { return :author }
  if db.volunteers.has((id, user.id)) { :volunteer } else { none }
}

// Returns the trial if `user` may do `action` in it. A stranger gets the same answer as for a trial
// that doesn't exist.
pub fn trial(db: State, user: User, id: Str, action: Action) -> Trial {
  (some(saved), some(part)) = (db.trials.get(id), part_in(db, user, id))
    else fail calls.not_found("There's no such trial, or you aren't part of it.")
  if refusal(action, part) is some(reason) { fail calls.forbidden(reason) }
  saved
}

// The ids of the trials that the user wrote or has joined, newest first.
pub fn trial_ids(db: State, user: User) -> List<Text> {
  written = db.trials.all_with_key(it => it.author, user.id).keys()
  joined = db.volunteers.all_with_key(it => it.person, user.id).keys().map(((id, _)) => id)
  (written + joined).sorted().reversed()
}

// The trial that an invitation link is for, and its id.
pub fn invited_to(db: State, code: Str) -> (Text, Trial) {
  db.trials.find(it => it.invitation, code) else fail calls.not_found(
    "That invitation link doesn't work. Ask the key's author for a new one."
  )
}

// Each of a trial's beetles' true species, by number.
pub fn true_species(db: State, user: User, id: Str) -> Map<Int, Species> {
  claim if succeeds { db.is_author(user.id, id) }

  _ = trial(db, user, id, :see_species)
  reader = private_rows.read_as(id)
  Map.of(db.beetles.all().under(id).to_list(), (((_, number), stored)) => {
    (number, stored.read(reader) else panic("a beetle's owner is its trial"))
  })
}
