// The rules about how saved data may change. `State.rules` runs them after every change. Each looks
// only at the rows that changed, which are none before they're added and after they're removed.
import server/private_rows
import ../share/key_checks
import ../share/paths { is_path }
import ./state { Stage, State, max_trials_a_day, read_species }
import ./wrong_turns { can_key_out }

pub fn only_author_changes_trial(before: State, after: State, user_id: Str) -> Bool {
  after.trials.all_old_rows(before.trials, trial => trial.author_id == user_id)
    and after.trials.all_new_values(before.trials, trial => trial.author_id, id => id == user_id)
}

pub fn trials_are_rationed(before: State, after: State, time: Moment) -> Bool {
  after.trials.all_changes(before.trials, (_, was, now) => {
    trial = now else return true
    if was is some(previous) { return trial.created_at == previous.created_at }
    trial.created_at == time and after.new_trial_count(trial.author_id, time) <= max_trials_a_day
  })
}

pub fn stages_go_in_order(before: State, after: State) -> Bool {
  after.trials.all_changes(before.trials, (_, was, now) => may_move(was?.stage, now?.stage))
}

fn may_move(from: Stage?, to: Stage?) -> Bool {
  match (from, to) {
    (none, some(:draft)) | (some(:draft), none) => true
    (some(:draft), some(:testing)) | (some(:testing), some(:closed)) => true
    else => from == to
  }
}

pub fn key_is_frozen(before: State, after: State) -> Bool {
  after.trials.all_changes(before.trials, (_, was, now) => {
    previous = was else return true
    previous.stage is :draft or now?.key == previous.key
  })
}

// A trial's next draft has its figures from the start, so that trial isn't in `before`.
pub fn figures_are_frozen(before: State, after: State, user_id: Str) -> Bool {
  after.figures.all_changes(before.figures, ((id, _), _, _) => {
    trial = before.trials.get(id) else after.trials.get(id) else return false
    trial.author_id == user_id and trial.stage is :draft
  })
}

pub fn starts_ready(before: State, after: State) -> Bool {
  after.trials.all_changes(before.trials, (id, was, now) => {
    trial = now else return true
    if was?.stage != :draft or trial.stage is :draft { return true }
    all_species = read_species(after.beetles, private_rows.read_as(id))
    key_checks.is_finished(trial.key) and all_species.all((_, it) => can_key_out(trial.key, it))
  })
}

pub fn only_author_changes_beetles(before: State, after: State, user_id: Str) -> Bool {
  after.beetles.all_changes(before.beetles, ((id, _), _, _) => {
    before.is_author(user_id, id) and before.stage_of(id) != :closed
  })
}

pub fn beetles_can_be_keyed_out(before: State, after: State) -> Bool {
  after.beetles.all_changes(before.beetles, ((id, _), _, now) => {
    stored = now else return true
    trial = after.trials.get(id) else return false
    species = stored.read(private_rows.read_as(id)) else return false
    trial.stage is :draft or can_key_out(trial.key, species)
  })
}

// Anyone may leave, even after closing, if the rules about their paths allow it.
pub fn volunteers_join_themselves(before: State, after: State, user_id: Str) -> Bool {
  after.volunteers.all_changes(before.volunteers, ((id, person), _, now) => {
    if now is none and person == user_id { return true }
    is_author = before.is_author(user_id, id)
    before.stage_of(id) != :closed
      and if now is none { is_author } else { person == user_id and not is_author }
  })
}

pub fn only_author_lends(before: State, after: State, user_id: Str) -> Bool {
  after.loans.all_changes(before.loans, ((id, _), _, _) => before.is_author(user_id, id))
}

pub fn paths_are_genuine(before: State, after: State, user_id: Str) -> Bool {
  after.attempts.all_changes(before.attempts, ((id, person, number), _, now) => {
    stored = now else return true
    trial = after.trials.get(id) else return false
    attempt = stored.read(private_rows.read_as(person)) else return false
    person == user_id
      and trial.stage is :testing
      and after.volunteers.has((id, person))
      and after.beetles.has((id, number))
      and is_path(trial.key, attempt.steps, attempt.stop)
  })
}

// A path is withdrawn by its volunteer, or goes with them when they leave or are removed.
pub fn paths_are_sealed(before: State, after: State, user_id: Str) -> Bool {
  after.attempts.all_changes(before.attempts, ((id, person, _), was, now) => {
    if was is none { return true }
    now is none
      and before.stage_of(id) != :closed
      and (person == user_id or not after.volunteers.has((id, person)))
  })
}

// A draft has no paths, so anything may be removed from one.
pub fn paths_keep_their_sources(before: State, after: State) -> Bool {
  after.beetles.all_changes(before.beetles, ((id, number), _, now) => {
    now is not none or before.stage_of(id) == :draft or after.attempts_at(id, number) == 0
  })
    and after.volunteers.all_changes(before.volunteers, ((id, person), _, now) => {
      now is not none
        or before.stage_of(id) == :draft
        or after.attempts.count_under((id, person)) == 0
    })
}
