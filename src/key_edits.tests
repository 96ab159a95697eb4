import server/scenarios { kill, start }
import ../share/keys { forked_key }
import ./account { joined }
import ./helpers { new_trial, question_id, refusal, trial_with_key }
import ./main { play }

with scenarios

fn fields_to(a: Str, b: Str) -> QuestionFields {
  QuestionFields {
    a: LeadFields { wording: "Spotted", target: a },
    b: LeadFields { wording: " Plain\n", target: b },
  }
}

test "a key that's typed a question at a time is tidied and saved" {
  play(() => {
    ann = joined("ann")
    id = new_trial(ann)
    for index, (a, b) in [("2", "3"), (" A", "B"), ("C", "4."), ("D", "A ")] {
      ann.send(Server.key_edits.add_question(id, index + 1, fields_to(a, b)))
    }

    expect ann.send(Server.key_edits.current(id)) == forked_key()
  })
}

test "a lead can't go back, and a key that can't be read changes nothing" {
  play(() => {
    ann = joined("ann")
    id = trial_with_key(ann)
    looping = Edit.of(QuestionFields(forked_key().questions[2]), fields_to("C", "3"))
    expect refusal(ann, Server.key_edits.update_question(id, question_id(ann, id, 3), looping))
      == "Lead 3b has to go to a question after 3, or to a species."
    expect refusal(ann, Server.key_edits.add_question(id, 5, fields_to("... 6", "E")))
      == "Lead 5a needs just a number or a species, with no dots or arrow."
    garbled = Edit.of(key_text.write(forked_key()), "1a. Hairy")
    expect refusal(ann, Server.key_edits.set_text(id, garbled))
      == "Line 1 needs dots or an arrow before where it leads."
    expect ann.send(Server.key_edits.current(id)) == forked_key()
  })
}

test "a screen that has the old numbering can't change the wrong question" {
  play(() => {
    ann = joined("ann")
    (id, seen) = (trial_with_key(ann), Seen.of(forked_key()))
    opened = question_id(ann, id, 3)
    ann.send(Server.key_edits.remove_question(id, seen, 2))
    expect refusal(ann, Server.key_edits.remove_question(id, seen, 2)).contains("has changed")
    expect refusal(ann, Server.key_edits.insert_question(id, seen, 2)).contains("has changed")
    expect refusal(ann, Server.key_edits.add_question(id, 5, fields_to("E", "F")))
      .contains("has changed")
    change = Edit.of(QuestionFields(forked_key().questions[2]), fields_to("C", "E"))
    expect refusal(ann, Server.key_edits.update_question(id, opened, change)).contains("changed")
    expect ann.send(Server.key_edits.current(id)).questions.size == 3
  })
}

test "a question's id never comes back for another question, even one that looks the same" {
  play(() => {
    ann = joined("ann")
    id = trial_with_key(ann)
    (opened, fields) = (question_id(ann, id, 4), QuestionFields(forked_key().questions[3]))
    ann.send(Server.key_edits.remove_question(id, Seen.of(forked_key()), 4))
    kill()
    start([])
    ann.send(Server.key_edits.add_question(id, 4, fields))
    change = Edit.of(fields, fields_to("E", "F"))
    expect refusal(ann, Server.key_edits.update_question(id, opened, change))
      == "The key's numbering has changed. Check the numbers, and try again."
  })
}

test "a full key takes no more questions" {
  play(() => {
    ann = joined("ann")
    full = Key { questions: List.filled(300, Question {}) }
    id = trial_with_key(ann, full)
    too_many = "A key can have up to 300 questions."
    expect refusal(ann, Server.key_edits.add_question(id, 301, fields_to("A", "B"))) == too_many
    expect refusal(ann, Server.key_edits.insert_question(id, Seen.of(full), 1)) == too_many
  })
}
