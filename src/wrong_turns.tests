import ../share/keys { forked_key, question_to }
import ../share/paths { steps_of }

fn blamed(key: Key, species: Str, labels: Str) -> Int? {
  steps = steps_of(labels)
  first_wrong_turn(key, species, steps).map(at => steps[at].question)
}

expect blamed(forked_key(), "D", "1b 3b 4a") is none
expect blamed(forked_key(), "D", "1b 3b 4b") == 4
expect blamed(forked_key(), "D", "1b 3a") == 3
expect blamed(forked_key(), "D", "1a 2b") == 1

test "steps that end at a question have a wrong turn only if they've ruled the species out" {
  expect blamed(forked_key(), "D", each("", "1b", "1b 3b")) is none
  expect blamed(forked_key(), "B", "1b 3b") == 1
  expect blamed(forked_key(), "C", "1b 3b") == 3
}

test "a species that keys out twice is on track on either branch" {
  expect blamed(forked_key(), "A", each("1a 2a", "1b 3b 4b")) is none
  expect blamed(forked_key(), "A", "1a 2b") == 2
  expect blamed(forked_key(), "A", "1b 3a") == 3
}

test "a species that's only under a question which nobody reaches can't be keyed out" {
  key = Key {
    questions: [question_to(:species("A"), :species("B")), question_to(:species("C"), :undecided)],
  }

  expect can_key_out(key, "B") and not can_key_out(key, each("C", "Z"))
}

test "a key whose branches keep rejoining takes no longer than any other" {
  var questions = List.filled_by(298, i => question_to(:question(i + 2), :question(i + 3)))
  questions.push(question_to(:species("A"), :question(300)))
  questions.push(question_to(:species("B"), :species("C")))
  expect not can_key_out(Key { questions }, "Z")
}
