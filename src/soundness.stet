// What the rules are for. `State.rules` proves these of every change. They're written without the
// rules' help, so a gap between two rules, or one that's loosened later, shows up here.
import ../share/paths { is_path }
import ./state { AttemptId, State, opened }
import ./wrong_turns { reaches }

// A closed trial stays closed, with the same key, true species and paths. It gains no volunteer,
// and loses none who has a path.
pub spec fn keeps_closed_trials(before: State, after: State) -> Bool {
  (every id: Text {
    if is_closed(before, id) {
      is_closed(after, id) and after.trials.row(id)?.key == before.trials.row(id)?.key
    }
  })
    and (every ids: (Text, Int) {
      if is_closed(before, ids.0) { after.beetles.row(ids) == before.beetles.row(ids) }
    })
    and (every ids: (Text, Text) {
      if is_closed(before, ids.0) {
        after.volunteers.row(ids) == before.volunteers.row(ids)
          or (after.volunteers.row(ids) is none
            and every number: Int { before.attempts.row((ids.0, ids.1, number)) is none })
      }
    })
    and every ids: AttemptId {
      if is_closed(before, ids.0) { after.attempts.row(ids) == before.attempts.row(ids) }
    }
}

spec fn is_closed(db: State, id: Str) -> Bool {
  db.trials.row(id) is some(trial) and trial.stage is :closed
}

// Someone's place in a trial is only changed by them, or by its author before closing.
pub spec fn spares_other_volunteers(before: State, after: State, user_id: Str) -> Bool {
  every ids: (Text, Text) {
    if after.volunteers.row(ids) != before.volunteers.row(ids) and ids.1 != user_id {
      before.trials.row(ids.0)?.author_id == user_id and not is_closed(before, ids.0)
    }
  }
}

// Each saved path belongs to a current volunteer and a current beetle, and follows its trial's key.
pub spec fn paths_are_sound(db: State) -> Bool {
  every ids: AttemptId {
    if db.attempts.row(ids) is some(stored) {
      db.trials.row(ids.0) is some(trial)
        and trial.stage is not :draft
        and stored.owner == ids.1
        and db.volunteers.row((ids.0, ids.1)) is not none
        and db.beetles.row((ids.0, ids.2)) is not none
        and is_path(trial.key, opened(stored).steps, opened(stored).stop)
    }
  }
}

// Each beetle belongs to a trial, whose key reaches its species unless it's a draft.
pub spec fn beetles_are_sound(db: State) -> Bool {
  every ids: (Text, Int) {
    if db.beetles.row(ids) is some(stored) {
      db.trials.row(ids.0) is some(trial)
        and stored.owner == ids.0
        and db.saved_species(ids.0, ids.1) is some(species)
        and (trial.stage is :draft or reaches(trial.key, :question(1), species))
    }
  }
}

// Each volunteer belongs to a trial, and isn't its author.
pub spec fn volunteers_are_sound(db: State) -> Bool {
  every ids: (Text, Text) {
    if db.volunteers.row(ids) is not none {
      db.trials.row(ids.0) is some(trial) and trial.author_id != ids.1
    }
  }
}

pub spec fn is_sound(db: State) -> Bool {
  paths_are_sound(db) and beetles_are_sound(db) and volunteers_are_sound(db)
}

pub proof fn new_server_is_sound() { claim is_sound(State {}) }
