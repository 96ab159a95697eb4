import unicode
import ./keys { forked_key }

// The reverse of `write`.
pub fn steps_of(labels: Str) -> List<Step> {
  unicode.words(labels).map(label => Step {
    question: unicode.split_prefix_where(label, c => c.is_digit()).0.to_int()
      else panic("no number"),
    side: if label.has('a') { :a } else { :b },
    is_unsure: label.has('?'),
  })
}

expect write(steps_of("1b 13a? 14b")) == "1b 13a? 14b"
expect is_path(forked_key(), steps_of(each("1a 2a", "1b 3a", "1b 3b? 4b")), none)
expect ending(forked_key(), steps_of("1b 3b 4a")) == "D"

test "steps that start late, jump, stop early or run on aren't a path" {
  labels = each("", "2a", "1a 3a", "1b 4a", "1b 3b", "1a 2a 2b", "1a 2a 3a", "1a 9a", "0a")
  expect not is_path(forked_key(), steps_of(labels), none)
}

// The questions at which these steps may stop.
fn stopping_places(key: Key, labels: Str) -> List<Int> {
  [-1, 0, 1, 2, 3, 4, 5].filter(question => {
    is_path(key, steps_of(labels), Stop { question, reason: :both_fit })
  })
}

test "a path stops only at the question that it has come to" {
  expect ["", "1a", "1b?", "1b 3b"].map(labels => stopping_places(forked_key(), labels))
    == [[1], [2], [3], [4]]
}

test "steps that start late, jump or reach a species can't stop, and nor can any in an empty key" {
  expect stopping_places(forked_key(), each("3b", "1a 3b", "1a 2a", "1a 2a 3b", "0a")).is_empty()
  expect stopping_places(Key {}, "").is_empty()
}
