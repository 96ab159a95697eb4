import ../share/key_text
import ../share/keys { forked_key }

fn targets(key: Key) -> List<Text> {
  key.questions.map(
    it => "{key_text.write_target(it.a.target)}|{key_text.write_target(it.b.target)}"
  )
}

expect targets(forked_key()) == ["2|3", "A|B", "C|4", "D|A"]
expect targets(with_blank_question(forked_key(), 3)) == ["2|4", "A|B", "|", "C|5", "D|A"]
expect targets(with_blank_question(forked_key(), 1)) == ["|", "3|4", "A|B", "C|5", "D|A"]
expect targets(without_question(forked_key(), 2)) == ["|2", "C|3", "D|A"]

test "removing a question that was just inserted gives the key back" {
  number = each(1..=4)
  expect without_question(with_blank_question(forked_key(), number), number) == forked_key()
}

test "a lead to the largest number there is doesn't overflow" {
  key = key_text.parse("1a. Hairy ... {Int.max_value()}\n1b. Smooth ... A")
  expect targets(with_blank_question(key, 1)) == ["|", "|A"]
}

// A question is written as "Hairy A/Bare B", and this gives the numbers of those that stay.
fn staying(before: [Str], after: [Str]) -> List<Int> {
  [1, 2, 3].filter(number => stays_in_place(key_of(before), key_of(after), number))
}

fn key_of(questions: [Str]) -> Key {
  var text = ""
  for index, question in questions {
    for lead in question.split('/') { text.add("{index + 1}. {lead.replace(" ", " → ")}\n") }
  }

  key_text.parse(text)
}

test "in a key that's saved as text, a question stays only if there's no doubt of it" {
  (red, hairy, long) = ("Red A/Black B", "Hairy C/Bare D", "Long E/Short F")
  expect staying([red, hairy], [red, hairy, long]) == [1, 2]
  expect staying([red, hairy], [red, long, hairy]) == [1]
  expect staying([red, hairy, long], [long, hairy, red]) == [2]
  expect staying([red, hairy], []).is_empty()

  // One correction moves nothing, but two may be a new question.
  expect staying([red, hairy], [red, each("Woolly C/Bare D", "Hairy C/Bare G")]) == [1, 2]
  expect staying([red, hairy], [red, each("Woolly G/Bare D", "Woolly C/Bald D")]) == [1]

  // Either of two questions that read alike may be the one that was there.
  expect staying([red, hairy], [red, hairy, "Hairy G/Bare H"]) == [1]
  expect staying([red, hairy, hairy], [red, hairy]) == [1]
  expect staying([red, hairy, hairy], [red, hairy, hairy]) == [1, 2, 3]
}
