// These tests break each rule in `State.rules` on purpose. The mutations never do, so nothing else
// would notice if a rule were weakened or removed.
import ../share/keys { forked_key }
import ../share/paths { steps_of }

fn trial_by(author_id: Str, stage: Stage = :draft) -> Trial {
  invitation_code = "code-{author_id}"
  Trial { author_id, title: "Test", instructions: "", invitation_code, key: forked_key(), stage }
}

// Ann has a trial with two beetles, and Bo and Di have joined it. Di has identified beetle 1,
// unless it's a draft.
fn sample_state(stage: Stage) -> State {
  var sample = State {}
  sample.trials.insert("t", trial_by("ann", stage))
  for number in [1, 2] { set_species(edit sample, number, "A") }
  for person in ["bo", "di"] { join(edit sample, person) }
  if stage is not :draft { set_path(edit sample, "di", 1, "1a 2a") }
  sample
}

fn set_species(edit db: State, number: Int, species: Species) {
  db.beetles.put(("t", number), Private("t", species))
}

fn set_path(edit db: State, person: Str, number: Int, labels: Str, stop: Stop? = none) {
  db.attempts.put(("t", person, number), Private(person, Attempt { steps: steps_of(labels), stop }))
}

fn set_stage(edit db: State, stage: Stage) {
  _ = db.trials.update("t", it => { it.stage = stage })
}

fn erase_key(edit db: State) {
  _ = db.trials.update("t", it => { it.key = Key {} })
}

fn join(edit db: State, person: Str) { db.volunteers.put(("t", person), Moment.epoch()) }

fn is_allowed(user_id: Str, stage: Stage, make_edit: fn(edit State)) -> Bool {
  is_allowed_from(sample_state(stage), user_id, make_edit)
}

fn is_allowed_from(before: State, user_id: Str, make_edit: fn(edit State)) -> Bool {
  role = if user_id == "staff" { Role.staff } else { Role.member }
  var after = copy before, tx = saved_state.fake_tx(user_id, Moment.epoch(), role.rank())
  make_edit(edit after)
  saved_state.run_rules(before, after, edit tx)
  tx.broken_rule is none
}

test "only staff can set someone else's name" {
  expect is_allowed(each("ann", "staff"), :draft, db => db.names.put("ann", "Ann"))
  expect not is_allowed("bo", :draft, db => db.names.put("ann", "Ann"))
}

test "only its author changes a trial" {
  expect is_allowed("ann", :draft, db => db.trials.remove("t"))
  expect not is_allowed("bo", :draft, db => db.trials.remove("t"))
  expect not is_allowed(each("ann", "bo"), :draft, db => db.trials.put("t", trial_by("bo")))
  expect not is_allowed("bo", :draft, db => db.trials.put("new", trial_by("cy")))
}

fn add_trials(edit db: State, author_id: Str, count: Int) {
  for number in 0..count {
    id = "{author_id}-{number}"
    db.trials.put(id, Trial { ..trial_by(author_id), invitation_code: id })
  }
}

test "an account starts only so many trials a day" {
  expect is_allowed("cy", :draft, db => add_trials(edit db, "cy", 20))
  expect not is_allowed("cy", :draft, db => add_trials(edit db, "cy", 21))

  // Backdating a trial, new or old, would leave it out of the count.
  backdated = Trial { ..trial_by("ann"), created_at: Moment.epoch() - 48h }
  expect not is_allowed("ann", :draft, db => db.trials.put("t", backdated))
  expect not is_allowed_from(State {}, "ann", db => db.trials.put("t", backdated))
}

test "a trial goes from draft to testing to closed" {
  (from, to) = (Stage.all[each(0..3)], Stage.all[each(0..3)])
  expect is_allowed("ann", from, db => set_stage(edit db, to)) == (Int(to) - Int(from) is 0 | 1)
  expect is_allowed("ann", from, db => db.trials.remove("t")) == (from is :draft)
  expect is_allowed("cy", from, db => db.trials.put("new", trial_by("cy", to))) == (to is :draft)
}

test "the key never changes once testing starts" {
  stage = Stage.all[each(0..3)]
  expect is_allowed("ann", stage, db => erase_key(edit db)) == (stage is :draft)
}

test "only the author changes figures, and only in a draft" {
  file = SavedFile { file: attachments.fake_file(), name: "leg.gif", media_type: "image/gif" }
  (person, stage) = (each("ann", "bo"), Stage.all[each(0..3)])
  expect is_allowed(person, stage, db => db.figures.put(("t", 1), Figure { caption: "", file }))
    == (person == "ann" and stage is :draft)
}

test "testing starts with a finished key that reaches every beetle" {
  var unreachable = sample_state(:draft), unfinished = sample_state(:draft)
  set_species(edit unreachable, 2, "Z")
  _ = unfinished.trials.update("t", it => { it.key.questions[0].a.wording = "" })
  for before in [unreachable, unfinished] {
    expect not is_allowed_from(before, "ann", db => set_stage(edit db, :testing))
  }
}

test "only the author changes beetles, and only until closing" {
  expect is_allowed("ann", each(Stage.draft, Stage.testing), db => set_species(edit db, 1, "B"))
  expect not is_allowed("bo", :testing, db => set_species(edit db, 1, "B"))
  expect not is_allowed("ann", :closed, db => set_species(edit db, each(1, 3), "B"))
  expect not is_allowed("ann", :closed, db => db.beetles.remove(("t", 2)))
}

test "a beetle that's added or corrected during testing can be keyed out" {
  expect not is_allowed("ann", :testing, db => set_species(edit db, each(1, 3), "Z"))
}

test "volunteers join and leave by themselves, and only the author removes someone else" {
  expect is_allowed("cy", :testing, db => join(edit db, "cy"))
  expect not is_allowed("cy", :closed, db => join(edit db, "cy"))
  expect not is_allowed(each("ann", "bo"), :testing, db => join(edit db, "cy"))
  expect not is_allowed("ann", :testing, db => join(edit db, "ann"))
  expect is_allowed("ann", :testing, db => db.volunteers.remove(("t", "bo")))
  expect not is_allowed("cy", :testing, db => db.volunteers.remove(("t", "bo")))
  expect not is_allowed("ann", :closed, db => db.volunteers.remove(("t", "bo")))

  stage = Stage.all[each(0..3)]
  expect is_allowed("bo", stage, db => db.volunteers.remove(("t", "bo")))
  expect not is_allowed("di", stage, db => db.volunteers.remove(("t", "bo")))
}

test "a volunteer's paths leave with them, so one who has any can't leave a closed trial" {
  stage = each(Stage.testing, Stage.closed)
  expect not is_allowed("di", stage, db => db.volunteers.remove(("t", "di")))
  expect is_allowed("di", stage, db => remove_with_path(edit db, "di")) == (stage is :testing)
  expect not is_allowed("bo", stage, db => remove_with_path(edit db, "di"))
}

fn remove_with_path(edit db: State, person: Str) {
  db.attempts.remove(("t", person, 1))
  db.volunteers.remove(("t", person))
}

test "only the author records loans" {
  expect is_allowed("ann", :closed, db => db.loans.put(("t", 1), "bo"))
  expect not is_allowed("bo", :testing, db => db.loans.put(("t", 1), "bo"))
}

test "a path is a volunteer's own, follows the key, and is sent during testing" {
  expect is_allowed("bo", :testing, db => set_path(edit db, "bo", 1, "1b 3a"))
  expect not is_allowed(
    "bo",
    each(Stage.draft, Stage.closed),
    db => set_path(edit db, "bo", 1, "1b 3a"),
  )
  expect not is_allowed("di", :testing, db => set_path(edit db, "bo", 1, "1b 3a"))
  expect not is_allowed("ann", :testing, db => set_path(edit db, "ann", 1, "1b 3a"))
  expect not is_allowed("bo", :testing, db => set_path(edit db, "bo", 3, "1b 3a"))
  expect not is_allowed("bo", :testing, db => set_path(edit db, "bo", 1, "1b 2a"))
}

test "an unfinished path has to have a stop, at the question that it has come to" {
  stop = Stop { question: 3, reason: :both_fit }
  expect is_allowed("bo", :testing, db => set_path(edit db, "bo", 1, "1b", stop))
  expect not is_allowed("bo", :testing, db => set_path(edit db, "bo", 1, each("", "1b")))
  expect not is_allowed(
    "bo",
    :testing,
    db => set_path(edit db, "bo", 1, each("", "1a", "1b 3a"), stop),
  )
}

test "a path is never altered, and can only be withdrawn until closing" {
  expect not is_allowed("di", :testing, db => set_path(edit db, "di", 1, "1b 3a"))
  expect is_allowed("di", :testing, db => db.attempts.remove(("t", "di", 1)))
  expect not is_allowed("di", :closed, db => db.attempts.remove(("t", "di", 1)))
  expect not is_allowed(each("ann", "bo"), :testing, db => db.attempts.remove(("t", "di", 1)))
}

test "a path's beetle and volunteer stay in the trial" {
  expect is_allowed("ann", :testing, db => db.beetles.remove(("t", 2)))
  expect not is_allowed("ann", :testing, db => db.beetles.remove(("t", 1)))
  expect not is_allowed("ann", :testing, db => db.volunteers.remove(("t", "di")))
}
