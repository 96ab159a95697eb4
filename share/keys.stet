// An identification key, laid out as it is in print. Its questions are numbered from 1, and each
// has two leads. A lead goes to a later question, or ends at a species.
import unicode

pub const max_questions = 300
pub const max_figure_number = 999

pub type Wording = Text where it.char_count() <= 500, "Keep a lead to 500 characters."

pub type Species = Text
  where not it.is_blank() and it.char_count() <= 120, "Name a species, in up to 120 characters."

pub type Side = a | b

// In a draft, a lead can go nowhere yet, or to a question that hasn't been written.
pub type Target = undecided | question(Int) | species(Species)

pub data Lead { wording: Wording = "", target: Target = :undecided }
pub data Question { a: Lead = Lead {}, b: Lead = Lead {} }

pub data Key { questions: List<Question> = [] }
  where questions.size <= max_questions,
    every index, question in questions { question.goes_on_from(index + 1) }

pub table Side.other(self) -> Side {
  :a => :b
  :b => :a
}

pub proof fn other_side_differs(side: Side) { claim side.other() != side }

// What a lead is called, such as "3b".
pub fn lead_label(number: Int, side: Side) -> Text { "{number}{side.name}" }

pub fn Question.lead(self, side: Side) -> read Lead {
  claim match side {
    :a => result == @a
    :b => result == @b
  }

  if side is :a { @a } else { @b }
}

// Whether this could be the question with that number. Leads that only go forward can't loop.
pub fn Question.goes_on_from(self, number: Int) -> Bool {
  @a.target.is_after(number) and @b.target.is_after(number)
}

pub spec fn Question.ends_at(self, name: Species) -> Bool {
  @a.target == :species(name) or @b.target == :species(name)
}

pub fn Target.is_after(self, number: Int) -> Bool {
  if self is :question(next) { next > number } else { true }
}

pub fn Key.question(self, number: Int) -> read Question? {
  claim every index, question in @questions {
    if number == index + 1 { result == question }
  }

  claim (result is none) == (number < 1 or number > @questions.size)

  if 1 <= number <= @questions.size { @questions[number - 1] } else { none }
}

// Every species that a lead ends at, once each, in alphabetical order.
pub fn Key.species(self) -> List<Species> {
  claim result.all_distinct(name => name)
  claim every name: Species { result.has(name) == @questions.any(it => it.ends_at(name)) }

  var names = List<Species>()
  for question in @questions {
    for side in Side.all {
      if question.lead(side).target is :species(name) and not names.has(name) { names.push(name) }
    }
  }

  names.sorted()
}

// The numbers of the questions that have a lead to `target`.
pub fn Key.questions_leading_to(self, target: Target) -> List<Int> {
  var numbers = List<Int>()
  for index, question in @questions {
    if question.a.target == target or question.b.target == target { numbers.push(index + 1) }
  }

  numbers
}

// Evens out spaces and accents, and drops what can't be seen, such as a word processor's soft
// hyphens, so that names which look the same are the same.
pub fn tidy(text: Str) -> Text {
  visible = unicode.split_where(text, is_invisible).join("")
  unicode.words(unicode.nfc(visible)).join(" ")
}

fn is_invisible(c: Char) -> Bool {
  if unicode.category(c) is :control { return not unicode.trim("{c}").is_empty() }
  unicode.is_default_ignorable(c) and not is_joiner(c)
}

// These change the shapes of the letters beside them in some scripts, such as Persian.
pub fn is_joiner(c: Char) -> Bool { c is '\u{200c}' | '\u{200d}' }

// Any hyphen or dash, or the minus sign that passes for one.
pub fn is_dash(c: Char) -> Bool { unicode.category(c).label == "Pd" or c == '−' }
