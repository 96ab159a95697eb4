// A key as plain text, with a line for each lead, so that an author can paste her manuscript.
import unicode
import ./keys {
  Key, Lead, Question, Side, Species, Target, Wording, is_dash, lead_label, max_questions, tidy,
}

pub data Unreadable { line_number: Int, reason: Text }

pub fn Unreadable.message(self) -> Text { "Line {@line_number} {@reason}." }

pub fn write(key: Key) -> Text {
  var text = ""
  for index, question in key.questions {
    for side in Side.all {
      lead = question.lead(side)
      text.add("{lead_label(index + 1, side)}. {lead.wording} → {write_target(lead.target)}\n")
    }
  }

  text
}

pub fn write_target(target: Target) -> Text {
  match target {
    :undecided => ""
    :question(number) => "{number}"
    :species(name) => name
  }
}

// A number is a question, and any other text is a species. It's none if that's too long for one.
pub fn read_target(typed: Str) -> Target? {
  text = tidy(typed)
  if text.is_empty() { return :undecided }
  if (text.strip_suffix(".") else text).to_int() is some(number) { return :question(number) }
  :species(try Species.of(text))
}

pub fn parse(text: Str) -> Key {
  var questions = List<Question>(), first_lead: (Int, Lead)? = none
  for index, line in text.lines() {
    if tidy(line).is_empty() { continue }
    (line_number, number) = (index + 1, questions.size + 1)
    if number > max_questions {
      fail Unreadable { line_number, reason: "is past the limit of {max_questions} questions" }
    }

    if first_lead.take() is some((_, a)) {
      questions.push(Question { a, b: parse_lead(line, line_number, number, :b) })
    } else {
      first_lead = (line_number, parse_lead(line, line_number, number, :a))
    }
  }

  if first_lead is some((line_number, _)) {
    fail Unreadable { line_number, reason: "starts a question that has no second lead" }
  }

  Key { questions }
}

fn parse_lead(line: Str, line_number: Int, number: Int, side: Side) -> Lead {
  label = lead_label(number, side)
  rest = strip_label(unicode.trim(line), number, side) else fail Unreadable {
    line_number,
    reason: "should be lead {label}, and begin with its number",
  }

  (typed_wording, typed_target) = split_lead(rest)
    else fail Unreadable { line_number, reason: "needs dots or an arrow before where it leads" }

  wording = Wording.of(tidy(typed_wording))
    else fail Unreadable { line_number, reason: "has over 500 characters of wording" }
  target = read_target(typed_target)
    else fail Unreadable { line_number, reason: "ends with a name that's too long for a species" }
  if not target.is_after(number) {
    fail Unreadable { line_number, reason: "has to go to a question after {number}" }
  }

  Lead { wording, target }
}

// ## A lead's label
// A label has up to three parts, in this order. In "3b(2).", they're "3b", "(2)" and ".".
// 1. The *head* is the question's number with a mark, as in "3", "3a." or "3'". A second lead's may
//    be a dash instead. A *mark* is the lead's letter, some punctuation, both or neither.
// 2. The *reference* is a bracket that lists the leads that go to this one, as in "(2, 4b)".
// 3. The *tail* is a second mark, as in "3(2)a.", and only comes after a reference.
//
// So a full stop is the head's if it comes before any bracket, and the tail's if it comes after.

// Returns what follows the label, or none if the line doesn't begin with that lead's.
fn strip_label(line: Str, number: Int, side: Side) -> Str? {
  (head, after_head) = cut_word(line)
  if not is_head_of(number, side, head) { return none }

  after_reference = strip_reference(unicode.trim(after_head)) else return after_head
  if after_head.starts_with("(") { return strip_tail(side, head, after_reference) }

  // After a space, the bracket may begin the wording. So it's only a reference if its tail is the
  // label's one full stop, as in "3 (2).".
  if head.has('.') { return after_head }
  strip_full_stop(after_reference) else after_head
}

fn is_head_of(number: Int, side: Side, word: Str) -> Bool {
  (digits, mark) = cut_digits(word)
  is_dashed = side is :b and (word.strip_suffix(".") else word) is "-" | "--" | "–" | "—"
  is_dashed or (digits.to_int() == number and is_mark_of(side, mark))
}

// A reference may also hold a dash or nothing. Any other bracket is wording, and gives none.
fn strip_reference(text: Str) -> Str? {
  (typed, after) = (try text.strip_prefix("(")).cut(')')
  inside = tidy(typed)
  words = unicode.split_where(inside, c => c is ' ' | ',' | ';' | '&')
  is_list = words.all(word => word.is_empty() or refers_to_a_lead(word))
  if is_list or inside.chars.all(is_dash) { after } else { none }
}

fn refers_to_a_lead(word: Str) -> Bool {
  (digits, mark) = cut_digits(word)
  not digits.is_empty() and Side.all.any(side => is_mark_of(side, mark))
}

// If the wording touches the label, the tail has to be a full stop, as in "3(2).A small one".
fn strip_tail(side: Side, head: Str, text: Str) -> Str? {
  (word, after_word) = cut_word(text)
  if is_tail_of(side, head, word) { after_word } else { text.strip_prefix(".") }
}

// "A" may also begin the wording. So a letter is only the tail's if it's written as "a." or "a)",
// or if it touches the bracket and the head has none.
fn is_tail_of(side: Side, head: Str, word: Str) -> Bool {
  if not is_mark_of(side, word) { return false }
  (before_letter, from_letter) = unicode.split_prefix_where(word, c => not unicode.is_letter(c))
  from_letter.is_empty()
    or from_letter.starts_with("{side.name}.")
    or from_letter.starts_with("{side.name})")
    or (before_letter.is_empty() and not head.chars.any(unicode.is_letter))
}

fn is_mark_of(side: Side, text: Str) -> Bool {
  letter = unicode.trim_where(text, c => c is '.' | ')' | ':' | '\'' | '’').lower_ascii()
  letter.is_empty() or letter == side.name
}

// The first of a row of dots isn't a full stop.
fn strip_full_stop(text: Str) -> Str? {
  rest = try text.strip_prefix(".")
  if [".", " .", "…"].any(dot => rest.starts_with(dot)) { none } else { rest }
}

fn cut_word(text: Str) -> (Str, Str) {
  unicode.split_prefix_where(text, c => not c.is_space() and c is not '\u{a0}' | '(')
}

fn cut_digits(text: Str) -> (Str, Str) { unicode.split_prefix_where(text, c => c.is_digit()) }

// ## Where a lead goes

// These may stand between a lead's wording and where it goes.
const separators: List<Text> = ["→", "->", "..", ". .", "…", "\t"]

pub fn has_separator(text: Str) -> Bool { separators.any(separator => text.contains(separator)) }

// Splits a lead at its last separator, since the wording may have one too.
fn split_lead(lead: Str) -> (Str, Str)? {
  splits = separators.filter_map(separator => cut_last(lead, separator))
  (wording, target) = try splits.max_by(((before, _)) => before.size)
  if lead[wording.size..].starts_with("→") { return (wording, target) }
  (
    unicode.split_suffix_where(wording, is_leader).0,
    unicode.split_prefix_where(target, is_leader).1,
  )
}

fn is_leader(c: Char) -> Bool { c is '.' | '…' | ' ' | '\t' }

fn cut_last(text: Str, separator: Str) -> (Str, Str)? {
  at = try text.find_last_bytes(separator)
  (text[..at], text[at + separator.size..])
}

// ## An example

// A short key that shows the format, and lets a newcomer try the app.
pub const example = """
  1a. Elytra black, with red marks ..... 2
  1b. Elytra red, orange or yellow, with black or white spots ..... 3
  2a. Each elytron with a comma-shaped mark at the shoulder ..... Exochomus quadripustulatus
  2b. Each elytron with one round spot near its middle ..... Chilocorus renipustulatus
  3a. Spots white or cream ..... 4
  3b. Spots black ..... 5
  4a. Ground color orange; margins translucent ..... Halyzia sedecimguttata
  4b. Ground color maroon-brown; margins opaque ..... Calvia quatuordecimguttata
  5a. Ground color yellow ..... 6
  5b. Ground color red or orange ..... 7
  6a. Spots round and separate ..... Psyllobora vigintiduopunctata
  6b. Spots squarish, often joined ..... Propylea quatuordecimpunctata
  7a. Legs brown ..... 8
  7b. Legs black ..... 9
  8a. Large; elytra often with a ridge near the apex ..... Harmonia axyridis
  8b. Small; elytra evenly rounded ..... Adalia decempunctata
  9a. Seven spots, one shared across the suture ..... Coccinella septempunctata
  9b. Two spots, none on the suture ..... Adalia bipunctata
  """
