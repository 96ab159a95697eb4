import unicode
import ./key_text
import ./keys { Lead, forked_key, question_to }

fn messages(questions: List<Question>) -> List<Text> {
  problems(Key { questions }).map(problem => problem.message())
}

expect is_finished(forked_key())
expect messages([]) == ["The key has no questions yet."]

test "each gap in a draft is reported" {
  expect messages([Question { b: Lead { wording: "Plain", target: :question(2) } }]) == [
    "Lead 1a has no wording.",
    "Lead 1a doesn't go anywhere yet.",
    "Lead 1b goes to question 2, which hasn't been written.",
  ]
}

test "a question that nobody reaches, or that decides nothing, is reported" {
  questions = [question_to(:species("A"), :species("B")), question_to(:species("C"), :species("C"))]
  expect messages(questions)
    == ["Both leads of question 2 go to the same place.", "No lead goes to question 2."]
}

test "a species that's spelled in two ways is reported" {
  expect messages([question_to(:species("Carabus nitens"), :species("Carabus Nitens"))])
    == ["“Carabus Nitens” is also spelled “Carabus nitens”."]
}

// Lead 1a ends at `first`, 2a at `second`, and 2b at Z.
pub fn key_with_names(first: Str, second: Str) -> Key {
  key_text.parse("1a. Male ... {first}\n1b. Female ... 2\n2a. Dull ... {second}\n2b. Shiny ... Z")
}

// Whether testing could start with these as two species, so that one is a wrong answer for the
// other.
fn are_tested_apart(first: Str, second: Str) -> Bool {
  key = key_with_names(first, second)
  is_finished(key) and key.species().size == 3
}

test "a manuscript's soft hyphen, full stop or figure doesn't make a second species" {
  pasted = each("Amara ae\u{ad}nea", "Amara aenea.", "Amara aenea (Fig. 2)")
  expect not are_tested_apart("Amara aenea", pasted)
}

test "nothing that can't be seen makes a second species, wherever it's put" {
  name = "Amara aenea"
  at = each(0..=name.size)
  for code in 1..0xe1000 {
    hidden = Char.of(code) else continue
    is_control = unicode.category(hidden) is :control and unicode.trim("{hidden}") != ""
    if not (is_control or unicode.is_default_ignorable(hidden)) { continue }
    expect not are_tested_apart(name, "{name[..at]}{hidden}{name[at..]}")
  }
}

test "no way of setting a name in print makes a second species" {
  genus = each("Adalia", "ADALIA", "“Adalia”")
  hyphen = each("-", "–", "\u{2011}", " ")
  after = each("", ".", ";", " (fig. 2).", " [Figs 3, 4]", " (Figure 5)", " (part)", " (in part)")
  expect not are_tested_apart("Adalia 2-punctata", "{genus} 2{hyphen}punctata{after}")
}

// What may come between two characters of a name. Some are only typed for an apostrophe or a
// hyphen.
const gaps: List<Text> = [
  "", " ", "-", "–", "−", "'", "’", "ʼ", "´", "`", ". ", ", ", "/", "_", " (", ")", "[", "·", " & ",
]

type Gap = Int where 0 <= it < gaps.size

table Piece | text: Str {
  letter    | "s"
  accented  | "é"
  sign      | "♂"
  one       | "1"
  two       | "2"
  persian   | "۲"
}

// One piece of a name, and what comes before it in each of two spellings.
data Spelled { piece: Piece, first: Gap, second: Gap }

fn are_two_spellings(first: Species, second: Species) -> Bool {
  problems(Key { questions: [question_to(:species(first), :species(second))] })
    .any(problem => problem is :two_spellings(_, _))
}

type Spellings = List<Spelled> where it.size <= 8

test "no punctuation or space makes a second species, but for a break between two digits" (
  name: Spellings,
) {
  var first = "Amara", second = "Amara", was_digit = false, has_other_numbers = false
  for it in name {
    first.add("{gaps[it.first]}{it.piece.text}")
    second.add("{gaps[it.second]}{it.piece.text}")
    is_digit = it.piece is :one | :two | :persian
    if was_digit and is_digit and (it.first == 0) != (it.second == 0) { has_other_numbers = true }
    was_digit = is_digit
  }

  expect are_two_spellings(first, second) == (first != second and not has_other_numbers)
  expect not are_two_spellings(first, "{second}s")
}

test "nor does the punctuation of a remark make a second species" {
  (start, end) = each(("Fig", "2"), ("in", "part"))
  for before in gaps {
    for between in gaps {
      name = "Amara{before}{start}{between}{end}"
      expect are_two_spellings("Amara ({start} {end}).", name)
    }
  }
}

test "names that do differ stay apart" {
  (first, second) = each(
    ("Amara sp. 1", "Amara sp. 2"),
    ("MS 1-12", "MS 11-2"),
    ("Bembidion (Ocys)", "Bembidion (Notaphus)"),
    ("Apion (Figulus)", "Apion"),
    ("Fig beetle", "Fig weevil"),
    ("Amara (Fig. 2) aenea", "Amara (Fig. 2) ovata"),
    ("Amara ♂", "Amara ♀"),
  )

  expect are_tested_apart(first, second)
}

test "two leads may go to the same later question" {
  expect messages([
    question_to(:question(2), :question(3)),
    question_to(:species("A"), :question(3)),
    question_to(:species("B"), :species("C")),
  ]).is_empty()
}
