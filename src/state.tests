// These tests break each rule in `State.rules` on purpose. The mutations never do, so nothing else
// would notice if a rule were weakened or removed.

fn trial_by(author_id: Str) -> Trial {
  Trial { author_id, title: "Ladybirds", instructions: "", invitation_code: "code-{author_id}" }
}

// Returns whether the rules let `user_id` make this edit, when Ann has a trial that Bo has joined.
fn is_allowed(user_id: Str, role: Int = 0, make_edit: fn(edit State)) -> Bool {
  var before = State {}
  before.trials.insert("t", trial_by("ann"))
  before.volunteers.insert(("t", "bo"), Moment.epoch())
  var after = copy before, tx = saved_state.fake_tx(user_id, Moment.epoch(), role)
  make_edit(edit after)
  saved_state.run_rules(before, after, edit tx)
  tx.broken_rule is none
}

test "only staff can set someone else's name" {
  expect is_allowed("ann", current => current.names.put("ann", "Ann"))
  expect not is_allowed("bo", current => current.names.put("ann", "Ann"))
  expect is_allowed("bo", Role.staff.rank(), current => current.names.put("ann", "Ann"))
}

test "only its author changes a trial" {
  expect is_allowed("ann", current => current.trials.remove("t"))
  expect not is_allowed("bo", current => current.trials.remove("t"))
  expect not is_allowed(each("ann", "bo"), current => current.trials.put("t", trial_by("bo")))
  expect not is_allowed("bo", current => current.trials.put("new", trial_by("cy")))
}

test "only a trial's author changes its beetles" {
  expect is_allowed("ann", current => current.beetles.put(("t", 1), Private("t", "A")))
  expect not is_allowed("bo", current => current.beetles.put(("t", 1), Private("t", "A")))
}

test "volunteers join by themselves, and only the author, who isn't one, removes them" {
  expect is_allowed("cy", current => current.volunteers.put(("t", "cy"), Moment.epoch()))
  expect not is_allowed(
    each("ann", "bo"),
    current => current.volunteers.put(("t", "cy"), Moment.epoch()),
  )
  expect not is_allowed("ann", current => current.volunteers.put(("t", "ann"), Moment.epoch()))
  expect is_allowed("ann", current => current.volunteers.remove(("t", "bo")))
  expect not is_allowed("cy", current => current.volunteers.remove(("t", "bo")))
}
