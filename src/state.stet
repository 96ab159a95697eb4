// What the server saves, and the rules that it follows. Rows are held in memory, and each change is
// synced to a log on disk before the reply is sent.
import server/attachments
import server/backend_uploads { SavedFile }
import server/members
import server/private_rows { Private, Reader }
import server/saved_state
import server/store
import ../share/keys { Key, Species, max_figure_number }
import ../share/paths { Note, Step, Stop }
import ./roles { Role }
import ./rules
import ./soundness

// A form shows the message that follows each `where`.
pub type UserName = Text
  where not it.is_blank() and it.char_count() <= 100, "Enter a name of up to 100 characters."

pub type Title = Text
  where not it.is_blank() and it.char_count() <= 120, "Enter a title of up to 120 characters."

pub type Instructions = Text
  where it.char_count() <= 2_000, "Keep the instructions to 2,000 characters."

pub type BeetleNumber = Int where 1 <= it <= 999_999_999, "Enter a whole number, from 1 up."

pub type Stage = draft | testing | closed

pub data Trial {
  author_id: Text,
  title: Title,
  instructions: Instructions,
  invitation_code: Text,
  key: Key = Key {},
  stage: Stage = :draft,
  created_at: Moment = Moment.epoch(),

  // How many times each question number has passed to another question, if it ever has.
  generations: Map<Int, Int> = Map(),
}

// Anyone can join, and one small request can copy a whole key, so this keeps an account from
// filling the server's memory at once.
pub const max_trials_a_day = 20

pub data TrialIndexes {
  author: store.Index<Text>,
  creation: store.Index<(Text, Moment)>,
  invitation: store.Index<Text>,
}

pub TrialIndexes is store.Indexes<Text, Trial> {
  fn add_keys(edit self, _id: Text, trial: Trial) {
    @author.add(trial.author_id)
    @creation.add((trial.author_id, trial.created_at))
    @invitation.add_unique(trial.invitation_code)
  }
}

pub type FigureNumber = Int where 1 <= it <= max_figure_number, "Enter a number from 1 to 999."
pub type Caption = Text where it.char_count() <= 200, "Keep the caption to 200 characters."

pub data Figure { caption: Caption, file: SavedFile }

pub data VolunteerIndexes { person: store.Index<Text> }

pub VolunteerIndexes is store.Indexes<(Text, Text), Moment> {
  fn add_keys(edit self, ids: (Text, Text), _joined_at: Moment) { @person.add(ids.1) }
}

// The page sends and reads this as an `attempts.Answer`, which says why.
pub data Attempt { steps: List<Step>, note: Note = "", stop: Stop? = none }

// A trial's id, a volunteer's id and a beetle's number. So a volunteer has one attempt at a beetle.
pub type AttemptId = (Text, Text, Int)

pub data AttemptIndexes { beetle: store.Index<(Text, Int)> }

pub AttemptIndexes is store.Indexes<AttemptId, Private<Attempt>> {
  fn add_keys(edit self, id: AttemptId, _attempt: Private<Attempt>) { @beetle.add((id.0, id.2)) }
}

pub type State {
  // By user id. Show these to others, and not email addresses.
  pub names: store.Table<Text, UserName> = store.Table(),
  pub trials: store.Table<Text, Trial, store.InMemory, TrialIndexes> = store.Table(),  // by id

  pub figures: store.Table<(Text, Int), Figure> = store.Table(),  // by trial and number

  // Each beetle's true species, by trial and number. A row's owner is its trial.
  pub beetles: store.Table<(Text, Int), Private<Species>> = store.Table(),

  // When each volunteer joined, by trial and user id.
  pub volunteers: store.Table<(Text, Text), Moment, store.InMemory, VolunteerIndexes> =
    store.Table(),

  // The id of the person who has each beetle that's out, by trial and number.
  pub loans: store.Table<(Text, Int), Text> = store.Table(),

  // A row's owner is its volunteer.
  pub attempts: store.Table<AttemptId, Private<Attempt>, store.InMemory, AttemptIndexes> =
    store.Table(),
}

pub State is store.Tables

pub const database = saved_state.Database<State>.new()

// Users sign in with an email address that they've shown is theirs. Their session is in a cookie.
pub const store_options: saved_state.Options = saved_state.Options {
  members: members.Options {
    token_transport: :cookie,
    names: :confirmed_emails,
    // So that an admin who leaves can be removed by another.
    top_role: Role.admin.rank(),
  },
  // Anyone can join and upload figures, so each account has a quota.
  files: attachments.Options { max_bytes_per_owner: 500_000_000, max_files_per_owner: 2_000 },
}

pub State is saved_state.Stored {
  keeps_members = true
  keeps_jobs = true
  keeps_files = true
  staff_role = Role.staff.rank()  // The lowest rank for an export that takes `Staff`.

  // This runs after every change, whichever mutation, job or sign-up made it. If a rule is broken,
  // nothing is saved. state.tests breaks each one on purpose.
  fn rules(before: State, after: State, edit tx: saved_state.Tx) {
    // A new table won't compile until it's listed here.
    State { names, trials: _, figures: _, beetles: _, volunteers: _, loans: _, attempts: _ } = after

    only_own_name = names.all_changes(before.names, (member_id, _, _) => member_id == tx.user_id)
    tx.guard_rule(
      "only staff can set someone else's name",
      only_own_name or tx.role >= Role.staff.rank(),
    )

    tx.guard_rule(
      "an account starts only so many trials a day",
      rules.trials_are_rationed(before, after, tx.now),
    )

    kept_author = tx.keeps_rule(
      "only its author changes a trial",
      rules.only_author_changes_trial(before, after, tx.user_id),
    )
    proved require kept_author

    kept_stages = tx.keeps_rule(
      "a trial goes from draft to testing to closed",
      rules.stages_go_in_order(before, after),
    )
    proved require kept_stages

    kept_key =
      tx.keeps_rule("the key never changes once testing starts", rules.key_is_frozen(before, after))
    proved require kept_key

    kept_figures = tx.keeps_rule(
      "only the author changes figures, and only in a draft",
      rules.figures_are_frozen(before, after, tx.user_id),
    )
    proved require kept_figures

    kept_start = tx.keeps_rule(
      "testing starts with a finished key that reaches every beetle",
      rules.starts_ready(before, after),
    )
    proved require kept_start

    kept_beetles = tx.keeps_rule(
      "only the author changes beetles, and only until closing",
      rules.only_author_changes_beetles(before, after, tx.user_id),
    )
    proved require kept_beetles

    kept_species = tx.keeps_rule(
      "a beetle that's added or corrected during testing can be keyed out",
      rules.beetles_can_be_keyed_out(before, after),
    )
    proved require kept_species

    kept_volunteers = tx.keeps_rule(
      "volunteers join and leave by themselves, and only the author removes someone else",
      rules.volunteers_join_themselves(before, after, tx.user_id),
    )
    proved require kept_volunteers

    kept_loans = tx.keeps_rule(
      "only the author records loans",
      rules.only_author_lends(before, after, tx.user_id),
    )
    proved require kept_loans

    kept_paths = tx.keeps_rule(
      "a path is a volunteer's own, follows the key, and is sent during testing",
      rules.paths_are_genuine(before, after, tx.user_id),
    )
    proved require kept_paths

    kept_sealed = tx.keeps_rule(
      "a path is never altered, and can only be withdrawn until closing",
      rules.paths_are_sealed(before, after, tx.user_id),
    )
    proved require kept_sealed

    kept_sources = tx.keeps_rule(
      "a path's beetle and volunteer stay in the trial",
      rules.paths_keep_their_sources(before, after),
    )
    proved require kept_sources

    // These are only proved, and never run.
    if not tx.skips_proof {
      proved require soundness.keeps_closed_trials(before, after)
      proved require soundness.spares_other_volunteers(before, after, tx.user_id)
      proved require if soundness.is_sound(before) { soundness.volunteers_are_sound(after) }
      proved require if soundness.is_sound(before) { soundness.beetles_are_sound(after) }
      proved require if soundness.is_sound(before) { soundness.paths_are_sound(after) }
    }
  }
}

// The rules and the code both call these two, so only their own claims would notice a slip.
pub fn State.is_author(self, user_id: Str, id: Str) -> Bool {
  claim result == (@trials.row(id) is some(trial) and trial.author_id == user_id)

  @trials.get(id)?.author_id == user_id
}

pub fn State.stage_of(self, id: Str) -> Stage? {
  claim if @trials.row(id) is some(trial) { result == trial.stage } else { result is none }

  @trials.get(id)?.stage
}

// How many of this author's trials are less than a day old.
pub fn State.new_trial_count(self, author_id: Str, now: Moment) -> Int {
  @trials.all_by(it => it.creation).under(author_id).after((author_id, now - 24h)).count()
}

pub fn State.attempts_at(self, id: Str, number: Int) -> Int {
  @attempts.count_by(it => it.beetle, (id, number))
}

pub fn State.beetle_ids(self, id: Str) -> List<(Text, Int)> {
  claim result == @beetles.entries().map(row => row.0).filter(beetle_id => beetle_id.0 == id)

  ids = @beetles.all().under(id).keys()

  // Both lists are in order and have the same members, so they're the same list.
  spec listed = @beetles.entries().map(row => row.0).filter(beetle_id => beetle_id.0 == id)
  prove every i in 1..listed.size { listed[i - 1] < listed[i] }
  prove every it in ids { it.0 == id }
  prove every it in listed { ids.has(it) }
  proof same_members_sorted(ids, listed, (a, b) => a < b)
  ids
}

// A trial's paths, still unopened.
pub fn State.attempt_rows(self, id: Str) -> List<(AttemptId, Private<Attempt>)> {
  claim result == @attempts.entries().filter(((attempt_id, _)) => attempt_id.0 == id)

  rows = @attempts.all().under(id).to_list()

  // Both lists are in order and have the same members, so they're the same list.
  spec listed = @attempts.entries().filter(((attempt_id, _)) => attempt_id.0 == id)
  prove every i in 1..rows.size { rows[i - 1].0 < rows[i].0 }
  prove every i in 1..listed.size { listed[i - 1].0 < listed[i].0 }
  prove every row in rows { row.0.0 == id }
  prove every row in rows { @attempts.entries().has(row) }
  prove every row in rows { listed.has(row) }
  prove every row in listed { rows.has(row) }
  proof same_members_sorted(rows, listed, (a, b) => a.0 < b.0)
  rows
}

// The next three say what's inside the private rows. Only a claim can call them.
pub spec fn State.saved_species(self, id: Str, number: Int) -> Species? {
  stored = try @beetles.row((id, number))
  stored.read(private_rows.read_as(stored.owner))
}

pub spec fn State.saved_attempts(self, id: Str) -> [(AttemptId, Attempt)] {
  @attempts.entries()
    .filter(((attempt_id, _)) => attempt_id.0 == id)
    .map(((attempt_id, stored)) => (attempt_id, opened(stored)))
}

// The `else` is never taken, since a row's owner can always read it.
pub spec fn opened(stored: Private<Attempt>) -> Attempt {
  stored.read(private_rows.read_as(stored.owner)) else Attempt { steps: [] }
}

// The true species in the trial that `reader` is for, by beetle number.
pub fn read_species(
  beetles: store.Table<(Text, Int), Private<Species>>,
  reader: Reader,
) -> Map<Int, Species> {
  claim every number: Int {
    if beetles.row((reader.owner, number)) is some(stored) {
      result.has(number) and result.get(number) == stored.read(reader)
    } else {
      not result.has(number)
    }
  }

  var found = Map<Int, Species>()
  for row in beetles.all().under(reader.owner) {
    invariant every number: Int {
      if _rest.rows_left().has((reader.owner, number)) {
        not found.has(number)
      } else {
        found.has(number) == (beetles.row((reader.owner, number)) is not none)
          and found.get(number) == beetles.row((reader.owner, number))?.read(reader)
      }
    }

    found[row.key().1] = row.value().read(reader) else panic("a beetle's owner is its trial")
  }

  found
}
