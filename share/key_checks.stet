// What stands between a draft key and a finished one.
import unicode
import ./keys { Key, Question, Side, Species, Target, is_dash, is_joiner, lead_label, tidy }

pub type Problem =
  | no_questions
  | no_wording(number: Int, side: Side)
  | goes_nowhere(number: Int, side: Side)
  | missing_question(number: Int, side: Side, missing: Int)
  | leads_agree(number: Int)
  | never_reached(number: Int)
  | two_spellings(first: Species, second: Species)

pub fn Problem.message(self) -> Text {
  match self {
    :no_questions => "The key has no questions yet."
    :no_wording(number, side) => "Lead {lead_label(number, side)} has no wording."
    :goes_nowhere(number, side) => "Lead {lead_label(number, side)} doesn't go anywhere yet."
    :missing_question(number, side, missing) =>
      "Lead {lead_label(number, side)} goes to question {missing}, which hasn't been written."
    :leads_agree(number) => "Both leads of question {number} go to the same place."
    :never_reached(number) => "No lead goes to question {number}."
    :two_spellings(first, second) => "“{first}” is also spelled “{second}”."
  }
}

// The number of the question that has this problem, unless it's one of the whole key.
pub fn Problem.question(self) -> Int? {
  match self {
    :no_wording(number, _) | :goes_nowhere(number, _) | :missing_question(number, _, _) => number
    :leads_agree(number) | :never_reached(number) => number
    :no_questions | :two_spellings(_, _) => none
  }
}

pub fn is_finished(key: Key) -> Bool { problems(key).is_empty() }

pub fn problems(key: Key) -> List<Problem> {
  // A key with no problems strands nobody. It has a first question, and every lead goes somewhere.
  claim if result.is_empty() {
    key.questions.size > 0 and every question in key.questions {
      exists(key, question.a.target) and exists(key, question.b.target)
    }
  }

  if key.questions.is_empty() { return [:no_questions] }
  var found = List<Problem>()
  for index, question in key.questions { found.append(question_problems(key, index + 1, question)) }

  found + spelling_problems(key.species())
}

spec fn exists(key: Key, target: Target) -> Bool {
  match target {
    :undecided => false
    :question(number) => number <= key.questions.size
    :species(_) => true
  }
}

fn question_problems(key: Key, number: Int, question: Question) -> List<Problem> {
  var found = lead_problems(key, number, :a, question) + lead_problems(key, number, :b, question)
  if question.a.target == question.b.target and question.a.target is not :undecided {
    found.push(:leads_agree(number))
  }

  if number > 1 and key.questions_leading_to(:question(number)).is_empty() {
    found.push(:never_reached(number))
  }

  found
}

fn lead_problems(key: Key, number: Int, side: Side, question: Question) -> List<Problem> {
  lead = question.lead(side)
  var found = List<Problem>()
  if lead.wording.is_blank() { found.push(:no_wording(number, side)) }
  if lead.target is :undecided { found.push(:goes_nowhere(number, side)) }
  if lead.target is :question(next) and next > key.questions.size {
    found.push(:missing_question(number, side, next))
  }

  found
}

// Two spellings would count as two species, and a right answer would then be marked wrong.
fn spelling_problems(names: [Species]) -> List<Problem> {
  var found = List<Problem>(), first_spellings = Map<Text, Species>()
  for name in names {
    forms = plain_forms(name)
    if forms.filter_map(form => first_spellings.get(form)).first() is some(first) {
      found.push(:two_spellings(first, name))
    }

    for form in forms { _ = first_spellings.get_or_insert(form, name) }
  }

  found
}

// What's left of a name without its capitals, punctuation or spaces. The first form also lacks any
// remark in brackets. The second keeps it, since another spelling may have it with no brackets.
fn plain_forms(name: Str) -> List<Text> {
  plain = unicode.name_key(unicode.split_where(tidy(name), is_joiner).join(""))
  parts = unicode.split_where(plain, c => c is '(' | ')' | '[' | ']').map(part => {
    unicode.split_where(part, is_between_words).filter(word => not word.is_empty())
  })

  [
    run_together(parts.filter(words => not is_remark(words)).flat_map(words => words)),
    run_together(parts.flat_map(words => words)),
  ]
}

// Numbers stay apart, so that "1-12" isn't "11-2".
fn run_together(words: [Str]) -> Text {
  var text = "", follows_digit = false
  for word in words {
    starts_with_digit = not unicode.split_prefix_where(word, unicode.is_digit).0.is_empty()
    if follows_digit and starts_with_digit { text.add(" ") }
    text.add(word)
    follows_digit = not unicode.split_suffix_where(word, unicode.is_digit).1.is_empty()
  }

  text
}

// Unicode doesn't count these three as punctuation, but people type them for an apostrophe.
fn is_between_words(c: Char) -> Bool {
  c is ' ' | '`' | '´' | 'ʼ' or is_dash(c) or unicode.category(c).label.starts_with("P")
}

// Other words in brackets may be part of the name, as a subgenus is.
fn is_remark(words: [Str]) -> Bool {
  match words {
    ["fig" | "figs" | "figure" | "figures", number, ..] => number[0].is_digit()
    ["part"] | ["in", "part"] => true
    else => false
  }
}
