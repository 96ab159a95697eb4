import ../share/key_text
import ../share/keys { forked_key }

fn targets(key: Key) -> List<Text> {
  key.questions.map(
    it => "{key_text.write_target(it.a.target)}|{key_text.write_target(it.b.target)}"
  )
}

expect targets(forked_key()) == ["2|3", "A|B", "C|4", "D|A"]
expect targets(with_blank_question(forked_key(), 3)) == ["2|4", "A|B", "|", "C|5", "D|A"]
expect targets(with_blank_question(forked_key(), 1)) == ["|", "3|4", "A|B", "C|5", "D|A"]
expect targets(without_question(forked_key(), 2)) == ["|2", "C|3", "D|A"]

test "removing a question that was just inserted gives the key back" {
  number = each(1..=4)
  expect without_question(with_blank_question(forked_key(), number), number) == forked_key()
}

test "a lead to the largest number there is doesn't overflow" {
  key = key_text.parse("1a. Hairy ... {Int.max_value()}\n1b. Smooth ... A")
  expect targets(with_blank_question(key, 1)) == ["|", "|A"]
}
