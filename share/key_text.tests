import unicode
import ./key_checks
import ./keys { forked_key }

fn reason(text: Str) -> Text {
  _ = parse(text) catch error { return error.message() }
  "It was read."
}

test "the usual ways to print a question are all read" {
  text = each(
    "1a. Hairy, 5 mm ..... 2\n1b. Smooth ..... Amara sp.",
    "1. Hairy, 5 mm . . . . 2.\r\n\r\n– Smooth…Amara sp.\r\n",
    "1\tHairy, 5 mm\t2\n-\tSmooth\tAmara  sp.",
    "  1(0). Hairy, 5 mm -> 2\n1'. Smooth → Amara sp.",
    "1A) Hairy, 5 mm.. 2\n1 Smooth ……. Amara sp.",
  )

  expect parse(text).questions == [
    Question {
      a: Lead { wording: "Hairy, 5 mm", target: :question(2) },
      b: Lead { wording: "Smooth", target: :species("Amara sp.") },
    },
  ]
}

test "a word that touches a label's bracket is kept" {
  question = copy parse("1(0).Not hairy ... A\n1b.(Males) hairy ... B").questions[0]
  expect (question.a.wording, question.b.wording) == ("Not hairy", "(Males) hairy")
}

test "a lead's wording is kept just as it was written, or else the line is refused" {
  label = each("1", "1.", "1b", "1B)", "1'.", "–", "1(0)", "1b(0).", "1(2, 3a):", "1(–).", "1(0)b.")
  gap = each("", " ", "\t", "\u{a0}")
  wording = each("Not hairy", "(Males) hairy", "(2 mm) or less", "basal pit (1) deep")
  key = parse("1a. Smooth ... A\n{label}{gap}{wording} ... B") catch _ {
    expect gap == ""
    return
  }

  expect key.questions[0].b.wording == wording
}

// The wording of lead 2a, or none if its line is refused.
fn saved_wording(start: Str) -> Text? {
  text = "1a. Red ... A\n1b. Black ... 2\n{start} ..... B\n2b. Dull ... C"
  key = parse(text) catch _ { return none }
  expect parse(write(key)) == key
  key.questions[1].a.wording
}

const references: List<Text> = [
  "", " ", "-", "–", "−", "1", "12", "1b", "1B", "1'", "1a.", "1, 3a", "1,3", "1; 3", "1 & 3",
]

test "a label's bracket goes if it only refers to other leads, and else stays with the wording" {
  (label, end) = (each("2", "2a", "2A"), each(".", ". ", ".\t"))
  gap = each("", " ", "\t", "\u{a0}")
  for inside in references {
    expect saved_wording("{label}{gap}({inside}){end}Tarsi wide") == "Tarsi wide"
  }

  for inside in ["♂", "♀♀", "<5", "1.5", "1/2", "3-4", "50%", "±", "?", "a", "1c", "1, ♂", "male"] {
    wording = "({inside}){end}Tarsi wide"
    expect saved_wording("{label}{gap}{wording}") == tidy(wording)
  }
}

test "whatever else a bracket holds is kept" (others: Text, sign: Char) {
  is_punctuation = unicode.category(sign).label.starts_with("P") or sign == '−'
  if sign.is_digit() or is_punctuation or tidy("{sign}").is_empty() { return }

  wording = tidy("({sign}{others}). Tarsi wide")
  if wording.char_count() <= 500 { expect saved_wording("2a{wording}") == wording }
}

test "after a space, a bracket is wording unless the label's one full stop follows it" {
  (label, after) = each(
    ("2", " spots"),
    ("2a", ""),
    ("2", "..."),
    ("2", ". ."),
    ("2a.", ". Spots"),
    ("2.", ". Spots"),
  )
  for inside in references {
    wanted = if after.contains("pots") { "({inside}){after}" } else { "({inside})" }
    expect saved_wording("{label} ({inside}){after}") == wanted
  }
}

test "a wording's first word is never taken for the letter of a label that has ended" {
  label = each("2(1).", "2a(1).", "2 (1).", "2(1):", "2a(1)", "2a(1). ", "2(1)a. ", "2(1).a) ")
  wording = each("A small one", "a small one", "A. aenea group", "'A' on the back", "B small", "A")
  if saved_wording("{label}{wording}") is some(saved) {
    expect saved == wording
  } else {
    expect label is "2(1):" | "2a(1)"
  }
}

test "an arrow in a lead's wording isn't taken for where it goes" {
  lead = copy parse("1a. Pale -> dark at the tip ..... 2\n1b. Plain ... A").questions[0].a
  expect lead == Lead { wording: "Pale -> dark at the tip", target: :question(2) }
}

test "a mistake is reported with its line" {
  first = "1a. Hairy ... 2\n"
  expect reason("\n{first}") == "Line 2 starts a question that has no second lead."
  expect reason("{first}2a. Red ... A") == "Line 2 should be lead 1b, and begin with its number."
  expect reason("{first}1a. Red ... A") == "Line 2 should be lead 1b, and begin with its number."
  expect reason("- Hairy ... 2") == "Line 1 should be lead 1a, and begin with its number."
  expect reason("{first}1b. Smooth") == "Line 2 needs dots or an arrow before where it leads."
  expect reason("{first}1b. Smooth ... 1") == "Line 2 has to go to a question after 1."
  expect reason("1a. {"x".repeat(501)} ... 2") == "Line 1 has over 500 characters of wording."
  expect reason("1a. Hairy ... {"x".repeat(121)}").contains("too long for a species")
}

test "a key can have 300 questions, and no more" {
  lines = List.filled_by(301, i => "{i + 1}. Hairy ... A\n- Smooth ... {i + 2}\n")
  expect parse(lines[..300].join("")).questions.size == 300
  expect reason(lines.join("")) == "Line 601 is past the limit of 300 questions."
}

test "a key that's written as text reads back the same, even if it's unfinished" {
  odd_lead = Lead { wording: "Pale → dark ... or 5 mm.", target: :species("Amara sp.") }
  key = each(forked_key(), Key {}, Key { questions: [Question { b: odd_lead }] })
  expect parse(write(key)) == key
}

test "any text is either read or refused" (start: Text, middle: Text, end: Text) {
  expect not reason("1a. {start}...{middle}\n1b{end}").is_empty()
}

expect key_checks.is_finished(parse(example)) and parse(example).species().size == 10
