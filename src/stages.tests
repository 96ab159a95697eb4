import calls { Edit }
import tasks
import test_tabs { css }
import server/backend { fake_user }
import server/saved_state
import server/scenarios { becomes_true }
import ../share/key_checks { key_with_names }
import ../share/key_text
import ../share/keys { forked_key }
import ../share/question_fields { QuestionFields }
import ./account { joined }
import ./attempts
import ./beetles
import ./helpers {
  invitation_code, new_trial, question_id, refusal, start_testing_now, started_forked_trial,
  trial_with_key, volunteer_in, whole,
}
import ./key_edits
import ./main { play }
import ./results
import ./trials
import ./volunteers

with scenarios

test "testing can't start until the key is finished, and reaches every beetle" {
  play(() => {
    ann = joined("ann")
    expect refusal(ann, Server.stages.start_testing(new_trial(ann), Seen.of(Key {})))
      == "Testing can't start yet. The key has no questions yet."

    id = trial_with_key(ann)
    expect refusal(ann, Server.stages.start_testing(id, Seen.of(forked_key())))
      == "Testing can't start yet. There are no beetles yet."

    ann.send(Server.beetles.add(id, 7, "B"))
    text = key_text.write(forked_key())
    _ = ann.send(Server.key_edits.set_text(id, Edit.of(text, text.replace("B", "E"))))
    expect refusal(ann, Server.stages.start_testing(id, Seen.of(forked_key()))).contains("changed")
    expect start_testing_now(ann, id) fails e
      and e.message == "Testing can't start yet. The key doesn't lead to B, which is beetle 7."
  })
}

test "names that differ only by punctuation or spaces stop testing, unless that parts two digits" {
  play(() => {
    ann = joined("ann")
    for (first, second, is_one_species) in [
      ("Devil's coach-horse", "Devils coach-horse", true),
      ("Seven-spot lady-bird", "Seven-spot ladybird", true),
      ("Seven-spot lady bird", "Seven-spot ladybird", true),
      ("Adalia 2-punctata", "Adalia 2punctata", true),
      ("MS 1-12", "MS 11-2", false),
      ("MS 1-12", "MS 112", false),
      ("Amara ♂", "Amara ♀", false),
    ] {
      key = key_with_names(first, second)
      id = trial_with_key(ann, key)
      ann.send(Server.beetles.add(id, 1, "Z"))
      expect refusal(ann, Server.stages.start_testing(id, Seen.of(key)))
        == if is_one_species {
          "Testing can't start yet. “{first}” is also spelled “{second}”."
        } else {
          "allowed"
        }
    }
  })
}

// Makes a change as the store would, and expects it to keep the rules.
fn save(edit db: State, user: User, change: fn(edit State, edit saved_state.Tx)) {
  before = copy db
  var tx = saved_state.fake_tx(user.id, Moment.epoch())
  change(edit db, edit tx)
  saved_state.run_rules(before, db, edit tx)
  expect tx.broken_rule is none
}

// No call can freeze such a key now, so this starts from the rows that an earlier release saved.
test "a trial that froze with two spellings carries on, and its next draft reports them" {
  (ann, bo, species) = (fake_user("ann"), fake_user("bo"), "Devil's coach-horse")
  key = key_with_names(species, "Devils coach-horse")
  var db = State {}
  db.trials.insert("t", Trial {
    author_id: "ann",
    title: "Rove beetles",
    instructions: "",
    invitation_code: "code",
    key,
    stage: :testing,
  })

  db.beetles.insert(("t", 1), private_rows.Private("t", species))
  db.volunteers.insert(("t", "bo"), Moment.epoch())

  expect key_edits.current(bo, db, "t") == key
  save(edit db, bo, (edit it, edit _tx) => attempts.submit(bo, edit it, "t", 1, whole("1b 2a")))
  save(edit db, ann, (edit it, edit _tx) => close(ann, edit it, "t"))
  marked = results.marked(ann, db, "t", :of_beetle(1))
  expect marked.size == 1 and marked[0].outcome is :astray(turn) and turn.question == 1

  var next_id = ""
  save(edit db, ann, (edit it, edit tx) => { next_id = trials.revise(ann, edit it, edit tx, "t") })
  expect obstacles(ann, db, next_id).in_key == ["“{species}” is also spelled “Devils coach-horse”."]
}

test "once testing starts, no call changes the key" {
  play(() => {
    ann = joined("ann")
    id = started_forked_trial(ann)
    if each(false, true) { ann.send(Server.stages.close(id)) }
    (seen, blank) = (Seen.of(forked_key()), QuestionFields {})
    erasing = Edit.of(key_text.write(forked_key()), "")
    rewording = Edit.of(QuestionFields(forked_key().questions[0]), blank)
    frozen = "The key is frozen, since testing has started."
    expect refusal(ann, Server.key_edits.set_text(id, erasing)) == frozen
    expect refusal(ann, Server.key_edits.add_question(id, 5, blank)) == frozen
    expect refusal(ann, Server.key_edits.update_question(id, question_id(ann, id, 1), rewording))
      == frozen
    expect refusal(ann, Server.key_edits.insert_question(id, seen, 1)) == frozen
    expect refusal(ann, Server.key_edits.remove_question(id, seen, 1)) == frozen
    expect refusal(ann, Server.trials.delete(Seen.of(ann.send(Server.trials.one(id)))))
      == "Only a draft can be deleted."
  })
}

test "when an edit races the start of testing, the key that freezes is the one that she saw" {
  set_time_limit(3m)
  play(() => {
    ann = joined("ann")
    id = trial_with_key(ann)
    ann.send(Server.beetles.add(id, 7, "B"))
    text = key_text.write(forked_key())
    answers = simulate(only: [], () => {
      tasks.map_index(2, i => if i == 0 {
        refusal(ann, Server.stages.start_testing(id, Seen.of(forked_key())))
      } else {
        refusal(ann, Server.key_edits.set_text(id, Edit.of(text, text.replace("D", "E"))))
      })
    })

    has_started = ann.send(Server.trials.one(id)).stage is :testing
    expect has_started == (ann.send(Server.key_edits.current(id)) == forked_key())
    expect if has_started {
      answers == ["allowed", "The key is frozen, since testing has started."]
    } else {
      answers[0].contains("has changed") and answers[1] == "allowed"
    }
  })
}

test "a trial can't skip a stage or go back, and its beetles are fixed once it's closed" {
  play(() => {
    ann = joined("ann")
    expect refusal(ann, Server.stages.close(new_trial(ann))) == "Testing hasn't started yet."

    id = started_forked_trial(ann)
    ann.send(Server.beetles.add(id, 50, "A"))
    _ = ann.send(Server.beetles.correct(id, 50, Edit.of("A", "B")))
    ann.send(Server.stages.close(id))
    closed = "This trial has closed."
    expect start_testing_now(ann, id) fails e and e.message == closed
    expect refusal(ann, Server.beetles.add(id, 51, "A")) == closed
    expect refusal(ann, Server.beetles.correct(id, 50, Edit.of("B", "C"))) == closed
    beetle = copy ann.send(Server.beetles.list(id))[0]
    expect refusal(ann, Server.beetles.remove(id, Seen.of(beetle))) == closed
    code = invitation_code(ann, id)
    expect refusal(joined("bo"), Server.volunteers.join(code)) == closed
  })
}

test "an unfinished draft's checklist gives the first thing to mend in each task" with test_tabs {
  play(() => {
    ann = joined("ann")
    id = trial_with_key(ann, key_text.parse("1a. Red ... 2\n1b. Black ... 3"))
    tab = ann.open_tab("/trials/{id}")
    expect tab.texts(css(".checklist p")) == [
      "Lead 1a goes to question 2, which hasn't been written. (And 1 more.)",
      "There are no beetles yet.",
      "Nobody has joined yet. They can also join later.",
    ]

    tab.click("Beetles")
    expect tab.is_visible("Write the key first, so that there are species to choose from.")
  })
}

test "an author works through her checklist, starts testing and closes" with test_tabs {
  play(() => {
    ann = joined("ann")
    id = trial_with_key(ann)
    phone = volunteer_in(ann, id, "bo").open_tab("/trials/{id}")
    desk = ann.open_tab("/trials/{id}")
    expect desk.texts(css(".checklist p"))
      == ["4 questions", "There are no beetles yet.", "1 volunteer"]
    expect desk.is_disabled("Start testing") and not phone.is_visible("Key")

    ann.send(Server.beetles.add(id, 7, "B"))
    expect becomes_true(15s, () => desk.is_enabled("Start testing"))
    desk.click("Start testing")
    desk.click("Freeze key and start")
    expect becomes_true(15s, () => phone.is_visible("Key"))
    phone.click("Key")
    expect phone.texts(css(".target")) == ["2", "3", "A", "B", "C", "4", "D", "A"]
    expect not phone.is_visible("Edit as text")

    desk.click("Close the trial")
    desk.click("Close and reveal")
    desk.visit("/")
    expect desk.texts(css(".trial-card .badge")) == ["Closed"]
  })
}

test "an edit that arrives after testing has started is refused" with test_tabs {
  play(() => {
    ann = joined("ann")
    id = trial_with_key(ann)
    ann.send(Server.beetles.add(id, 7, "B"))
    tab = ann.open_tab("/trials/{id}/key")
    tab.click("Edit question 2")
    tab.type("Lead 2a", "Striped")
    tab.set_network(:late_request(2s))
    tab.click("Save")
    start_testing_now(ann, id)
    expect becomes_true(15s, () => tab.has_text(css("body"), "The key is frozen, since testing"))
    expect ann.send(Server.key_edits.current(id)) == forked_key()
  })
}
