// Inviting volunteers by a link, the author's list of those who came, and how they go again.
import calls { Seen }
import fields
import server/backend { Tx, User }
import ./access
import ./account
import ./state { AttemptId, State, Trial }

// What the holder of a link may see. `trial_id` is only there if they're already part of the trial.
pub data Invitation {
  title: Text,
  instructions: Text,
  author: Text,
  is_closed: Bool,
  trial_id: Text?,
}

pub data Volunteer { key id: Text, name: Text, joined_at: Moment, attempt_count: Int }

pub Volunteer is fields.Fields

pub data Roster { invitation_code: Text, volunteers: List<Volunteer> }

export query invitation(user: User, db: State, code: Text) -> Invitation {
  (id, trial) = access.invited_to(db, code)
  Invitation {
    title: trial.title,
    instructions: trial.instructions,
    author: account.name_of(db, trial.author_id),
    is_closed: trial.stage is :closed,
    trial_id: if access.part_in(db, user, id) is none { none } else { id },
  }
}

// Returns the trial's id.
export mutation join(user: User, edit db: State, edit tx: Tx, code: Text) -> Text {
  (id, trial) = access.invited_to(db, code)
  match access.part_in(db, user, id) {
    none if trial.stage is :closed => fail calls.forbidden(access.has_closed)
    none => db.volunteers.insert((id, user.id), tx.now)
    some(:volunteer) => {}
    some(:author) => fail calls.forbidden("You know the answers, so you can't be a volunteer.")
  }

  id
}

export query roster(user: User, db: State, id: Text) -> Roster {
  trial = access.trial(db, user, id, :supervise)
  volunteers = db.volunteers.all().under(id).map(row => describe(db, id, row.key().1, row.value()))
  Roster { invitation_code: trial.invitation_code, volunteers }
}

export mutation replace_link(user: User, edit db: State, edit tx: Tx, id: Text) {
  trial = access.trial(db, user, id, :supervise)
  db.trials.put(id, Trial { ..trial, invitation_code: tx.new_id() })
}

export mutation remove(user: User, edit db: State, id: Text, seen: Seen<Volunteer>) {
  _ = access.trial(db, user, id, :change_lineup)
  volunteer_id = seen.value.id
  joined_at = db.volunteers.get((id, volunteer_id))
    else fail calls.not_found("They aren't one of this trial's volunteers.")
  seen.check_unchanged(describe(db, id, volunteer_id, joined_at))
  take_out(edit db, id, volunteer_id)
}

// What a volunteer is told as they're asked about leaving.
pub data Terms { path_count: Int, is_for_good: Bool }

export mutation leave(user: User, edit db: State, id: Text, seen: Seen<Terms>) {
  // Nobody leaves a trial that they can't come back to, unless they were warned of that.
  claim if succeeds and (old db).stage_of(id) == :closed { seen.value.is_for_good }

  // A volunteer can always leave if the terms that they were told still hold, unless their paths
  // are part of a closed trial's results.
  claim succeeds
    == ((old db).trials.row(id) is some(saved)
      and saved.author_id != user.id
      and (old db).volunteers.row((id, user.id)) is not none
      and seen.value.path_count == (old db).attempts.count_in(:under((id, user.id)))
      and seen.value.is_for_good == (saved.stage is :closed)
      and (saved.stage is not :closed or seen.value.path_count == 0))
  claim if fails { identical(db, old db) }

  // They're now a stranger, as secrecy.trial_is_hidden means it, and have no paths.
  claim if succeeds {
    not db.is_author(user.id, id) and not db.volunteers.has((id, user.id))
  }

  claim if succeeds {
    every number: Int { db.attempts.row((id, user.id, number)) is none }
  }

  // Nothing else changes, not even a loan to them.
  claim identical(db, State { ..old db, volunteers: db.volunteers, attempts: db.attempts })
  claim db.volunteers.differs_only_at((old db).volunteers, (id, user.id))
  claim every ids: AttemptId {
    if ids.0 != id or ids.1 != user.id { db.attempts.row(ids) == (old db).attempts.row(ids) }
  }

  _ = access.trial(db, user, id, :leave)
  path_count = db.attempts.count_under((id, user.id))
  is_closed = db.stage_of(id) == :closed
  if is_closed and path_count > 0 {
    fail calls.forbidden(
      "This trial has closed, and its results include your paths, so you can't leave it."
    )
  }

  message = if is_closed and not seen.value.is_for_good {
    "This trial has closed since you were asked, so you're still in it. If you leave now, you can't come back."
  } else {
    "Your number of paths has changed since you were asked, so you're still in this trial, and nothing was discarded."
  }

  seen.check_unchanged(Terms { path_count, is_for_good: is_closed }, message: message)
  take_out(edit db, id, user.id)
}

// Their loans stay, since the author still has to get those beetles back.
fn take_out(edit db: State, id: Str, volunteer_id: Str) {
  _ = db.attempts.remove_range(:under((id, volunteer_id)))
  db.volunteers.remove((id, volunteer_id))
}

fn describe(db: State, id: Str, volunteer_id: Str, joined_at: Moment) -> Volunteer {
  Volunteer {
    id: volunteer_id,
    name: account.name_of(db, volunteer_id),
    joined_at,
    attempt_count: db.attempts.count_under((id, volunteer_id)),
  }
}
