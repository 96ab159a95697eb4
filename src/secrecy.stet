// Proves that no reply about a trial depends on a secret that its caller may not know. The first
// two proofs make a call, change the secret, and make the call again. Nothing runs this code.
import calls { CallError, Seen }
import error
import server/backend { User }
import server/private_rows { Private }
import ../share/findings { Report }
import ../share/keys { Key, Species }
import ./attempts { Answer, CodedBeetle }
import ./beetles { Beetle }
import ./figures { ListedFigure }
import ./key_edits { EditableKey }
import ./results { MarkedAttempt, Selection }
import ./stages { Obstacles }
import ./state { Attempt, State }
import ./trials { Summary }
import ./volunteers { Roster, Terms }

// Every query that takes a trial's id, and the three mutations that a volunteer may send with one.
// Add a case for each new one.
pub type Call =
  | trial
  | key
  | key_with_ids
  | figures
  | beetles
  | obstacles
  | roster
  | tray
  | beetle(Int)
  | summary
  | marked(Selection)
  | spreadsheet
  | submit(Int, Answer)
  | withdraw(Seen<CodedBeetle>)
  | leave(Seen<Terms>)

type Reply =
  | trial(Summary)
  | key(Key)
  | key_with_ids(EditableKey)
  | figures(List<ListedFigure>)
  | beetles(List<Beetle>)
  | obstacles(Obstacles)
  | roster(Roster)
  | tray(List<CodedBeetle>)
  | beetle(CodedBeetle)
  | summary(Report)
  | marked(List<MarkedAttempt>)
  | spreadsheet(Text)
  | saved
  | refused(CallError)
  | failed(error.Error)

fn reply_to(take db: State, user: User, id: Text, call: Call) -> Reply fails nothing {
  // allow(lost-edit): only the reply matters.
  send(edit db, user, id, call) catch refusal {
    return match refusal {
      CallError(reason) => :refused(reason)
      error.Error(reason) => :failed(reason)
    }
  }
}

fn send(edit db: State, user: User, id: Text, call: Call) -> Reply {
  match call {
    :trial => :trial(trials.one(user, db, id))
    :key => :key(key_edits.current(user, db, id))
    :key_with_ids => :key_with_ids(key_edits.with_ids(user, db, id))
    :figures => :figures(figures.list(user, db, id))
    :beetles => :beetles(beetles.list(user, db, id))
    :obstacles => :obstacles(stages.obstacles(user, db, id))
    :roster => :roster(volunteers.roster(user, db, id))
    :tray => :tray(attempts.tray(user, db, id))
    :beetle(number) => :beetle(attempts.beetle(user, db, id, number))
    :summary => :summary(results.summary(user, db, id))
    :marked(selection) => :marked(results.marked(user, db, id, selection))
    :spreadsheet => :spreadsheet(results.spreadsheet(user, db, id))
    :submit(number, answer) => {
      attempts.submit(user, edit db, id, number, answer)
      :saved
    }
    :withdraw(seen) => {
      attempts.withdraw(user, edit db, id, seen)
      :saved
    }
    :leave(seen) => {
      volunteers.leave(user, edit db, id, seen)
      :saved
    }
  }
}

// Before closing, nobody but the author can tell what a beetle's true species is.
pub fn species_is_hidden(
  edit db: State,
  user: User,
  id: Text,
  call: Call,
  number: Int,
  other: Species,
) -> ProofOnly<Bool> fails nothing {
  claim result

  trial = db.trials.get(id) else return proof_only(true)
  if trial.stage is :closed or trial.author_id == user.id or not db.beetles.has((id, number)) {
    return proof_only(true)
  }

  before = reply_to(copy db, user, id, call)
  db.beetles.put((id, number), Private(id, other))

  // The tray lists the beetles' numbers, which haven't changed.
  prove db.beetles.entries().map(row => row.0) == (old db).beetles.entries().map(row => row.0)
  after = reply_to(copy db, user, id, call)

  // Taking a few calls at a time keeps the search short.
  prove if call is :tray { identical(before, after) }
  prove if call is :figures { identical(before, after) }
  prove if call is :submit(_, _) { identical(before, after) }
  prove if call is :withdraw(_) { identical(before, after) }
  prove if call is :leave(_) { identical(before, after) }
  prove if call is :beetles | :obstacles | :roster { identical(before, after) }
  prove if call is :summary | :marked(_) | :spreadsheet { identical(before, after) }
  prove identical(before, after) by { cases call }
  proof_only(identical(before, after))
}

// Before closing, nobody but the author can tell whether someone else has sent a path, or which.
pub fn others_paths_are_hidden(
  edit db: State,
  user: User,
  id: Text,
  call: Call,
  volunteer_id: Text,
  number: Int,
  other: Attempt,
) -> ProofOnly<Bool> fails nothing {
  claim result

  trial = db.trials.get(id) else return proof_only(true)
  if trial.stage is :closed or trial.author_id == user.id or volunteer_id == user.id {
    return proof_only(true)
  }

  before = reply_to(copy db, user, id, call)
  db.attempts.put((id, volunteer_id, number), Private(volunteer_id, other))
  after = reply_to(copy db, user, id, call)

  // Taking a few calls at a time keeps the search short.
  prove if call is :tray { identical(before, after) }
  prove if call is :submit(_, _) { identical(before, after) }
  prove if call is :withdraw(_) { identical(before, after) }
  prove if call is :leave(_) { identical(before, after) }
  prove if call is :beetles | :obstacles | :roster { identical(before, after) }
  prove if call is :summary { identical(before, after) }
  prove if call is :marked(_) { identical(before, after) }
  prove if call is :spreadsheet { identical(before, after) }
  prove if call is :trial { identical(before, after) }
  prove if call is :key | :key_with_ids { identical(before, after) }
  prove if call is :figures { identical(before, after) }
  prove if call is :beetle(_) { identical(before, after) }
  proof_only(identical(before, after))
}

// Someone who isn't part of a trial always gets the same refusal, whether or not it exists.
pub fn trial_is_hidden(db: State, user: User, id: Text, call: Call) -> ProofOnly<Bool>
    fails nothing {
  claim result

  if db.trials.get(id) is some(trial) {
    if trial.author_id == user.id or db.volunteers.has((id, user.id)) { return proof_only(true) }
  }

  reply = reply_to(copy db, user, id, call)
  unknown = Reply.refused(calls.not_found("There's no such trial, or you aren't part of it."))

  // Taking one call at a time keeps the search short.
  prove identical(reply, unknown) by { cases call }
  proof_only(identical(reply, unknown))
}
