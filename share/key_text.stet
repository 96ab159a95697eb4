// A key as plain text, with a line for each lead, so that an author can paste her manuscript.
import unicode
import ./keys { Key, Lead, Question, Side, Species, Target, Wording, is_dash, max_questions, tidy }

pub data Unreadable { line_number: Int, reason: Text }

pub fn Unreadable.message(self) -> Text { "Line {@line_number} {@reason}." }

pub fn write(key: Key) -> Text {
  var text = ""
  for index, question in key.questions {
    for side in Side.all {
      lead = question.lead(side)
      text.add("{index + 1}{side.name}. {lead.wording} → {write_target(lead.target)}\n")
    }
  }

  text
}

pub fn write_target(target: Target) -> Text {
  match target {
    :undecided => ""
    :question(number) => "{number}"
    :species(name) => name
  }
}

// A number is a question, and any other text is a species. It's none if that's too long for one.
pub fn read_target(typed: Str) -> Target? {
  text = tidy(typed)
  if text.is_empty() { return :undecided }
  if (text.strip_suffix(".") else text).to_int() is some(number) { return :question(number) }
  :species(try Species.of(text))
}

pub fn parse(text: Str) -> Key {
  var questions = List<Question>(), first_lead: (Int, Lead)? = none
  for index, line in text.lines() {
    if tidy(line).is_empty() { continue }
    (line_number, number) = (index + 1, questions.size + 1)
    if number > max_questions {
      fail Unreadable { line_number, reason: "is past the limit of {max_questions} questions" }
    }

    if first_lead.take() is some((_, a)) {
      questions.push(Question { a, b: parse_lead(line, line_number, number, :b) })
    } else {
      first_lead = (line_number, parse_lead(line, line_number, number, :a))
    }
  }

  if first_lead is some((line_number, _)) {
    fail Unreadable { line_number, reason: "starts a question that has no second lead" }
  }

  Key { questions }
}

fn parse_lead(line: Str, line_number: Int, number: Int, side: Side) -> Lead {
  label = "{number}{side.name}"
  rest = strip_label(unicode.trim(line), number, side) else fail Unreadable {
    line_number,
    reason: "should be lead {label}, and begin with its number",
  }

  (typed_wording, typed_target) = split_lead(rest)
    else fail Unreadable { line_number, reason: "needs dots or an arrow before where it leads" }

  wording = Wording.of(tidy(typed_wording))
    else fail Unreadable { line_number, reason: "has over 500 characters of wording" }
  target = read_target(typed_target)
    else fail Unreadable { line_number, reason: "ends with a name that's too long for a species" }
  if not target.is_after(number) {
    fail Unreadable { line_number, reason: "has to go to a question after {number}" }
  }

  Lead { wording, target }
}

// Keys label their leads as "3", "3.", "3a" or "3(1).", and a second lead as "3b", "3'" or a dash.
fn strip_label(line: Str, number: Int, side: Side) -> Str? {
  (label, rest) = cut_word(line)
  (digits, mark) = unicode.split_prefix_where(label, c => c.is_digit())
  is_dashed = side is :b and (label.strip_suffix(".") else label) is "-" | "--" | "–" | "—"
  if not (is_dashed or (digits.to_int() == number and is_mark_of(side, mark))) { return none }
  after = strip_back_reference(rest) else return strip_spaced_reference(label, rest) else rest
  (late_mark, wording) = cut_word(after)
  if is_late_mark_of(side, mark, late_mark) { wording } else { after.strip_prefix(".") }
}

fn cut_word(text: Str) -> (Str, Str) {
  unicode.split_prefix_where(text, c => not c.is_space() and c is not '\u{a0}' | '(')
}

// Whether this can follow the number of that lead, as "a." or "'" can.
fn is_mark_of(side: Side, mark: Str) -> Bool {
  letter = unicode.trim_where(mark, c => c is '.' | ')' | ':' | '\'' | '’').lower_ascii()
  letter.is_empty() or letter == side.name
}

// Whether `word` ends a label after its bracket, as in "2(1)a". "A" may also begin the wording.
// So after a full stop, or if `mark` had the letter already, only "a." or "a)" is the label's.
fn is_late_mark_of(side: Side, mark: Str, word: Str) -> Bool {
  if not is_mark_of(side, word) { return false }
  (before, letter) = unicode.split_prefix_where(word, c => not unicode.is_letter(c))
  letter.is_empty()
    or (before.is_empty() and not mark.chars.any(unicode.is_letter))
    or (letter.starts_with("{side.name}.") or letter.starts_with("{side.name})"))
}

// A label may list the leads that go to it, as in "7(2, 4b)". Any other bracket is wording.
fn strip_back_reference(text: Str) -> Str? {
  (typed, after) = (try text.strip_prefix("(")).cut(')')
  inside = tidy(typed)
  labels = unicode.split_where(inside, c => c is ' ' | ',' | ';' | '&')
  is_list = labels.all(label => label.is_empty() or is_label(label))
  if is_list or inside.chars.all(is_dash) { after } else { none }
}

fn is_label(word: Str) -> Bool {
  (digits, mark) = unicode.split_prefix_where(word, c => c.is_digit())
  not digits.is_empty() and Side.all.any(side => is_mark_of(side, mark))
}

// After a space, a bracket needs the label's one full stop, as in "2 (1).", and not a row of dots.
fn strip_spaced_reference(label: Str, text: Str) -> Str? {
  after = try strip_back_reference(unicode.trim(text))
  wording = try after.strip_prefix(".")
  is_row_of_dots = [".", " .", "…"].any(dot => wording.starts_with(dot))
  if label.has('.') or is_row_of_dots { none } else { wording }
}

// These may stand between a lead's wording and where it goes.
const separators: List<Text> = ["→", "->", "..", ". .", "…", "\t"]

pub fn has_separator(text: Str) -> Bool { separators.any(separator => text.contains(separator)) }

// Splits a lead at its last separator, since the wording may have one too.
fn split_lead(lead: Str) -> (Str, Str)? {
  splits = separators.filter_map(separator => cut_last(lead, separator))
  (wording, target) = try splits.max_by(((before, _)) => before.size)
  if lead[wording.size..].starts_with("→") { return (wording, target) }
  (
    unicode.split_suffix_where(wording, is_leader).0,
    unicode.split_prefix_where(target, is_leader).1,
  )
}

fn is_leader(c: Char) -> Bool { c is '.' | '…' | ' ' | '\t' }

fn cut_last(text: Str, separator: Str) -> (Str, Str)? {
  at = try text.find_last_bytes(separator)
  (text[..at], text[at + separator.size..])
}

// A short key that shows the format, and lets a newcomer try the app.
pub const example = """
  1a. Elytra black, with red marks ..... 2
  1b. Elytra red, orange or yellow, with black or white spots ..... 3
  2a. Each elytron with a comma-shaped mark at the shoulder ..... Exochomus quadripustulatus
  2b. Each elytron with one round spot near its middle ..... Chilocorus renipustulatus
  3a. Spots white or cream ..... 4
  3b. Spots black ..... 5
  4a. Ground color orange; margins translucent ..... Halyzia sedecimguttata
  4b. Ground color maroon-brown; margins opaque ..... Calvia quatuordecimguttata
  5a. Ground color yellow ..... 6
  5b. Ground color red or orange ..... 7
  6a. Spots round and separate ..... Psyllobora vigintiduopunctata
  6b. Spots squarish, often joined ..... Propylea quatuordecimpunctata
  7a. Legs brown ..... 8
  7b. Legs black ..... 9
  8a. Large; elytra often with a ridge near the apex ..... Harmonia axyridis
  8b. Small; elytra evenly rounded ..... Adalia decempunctata
  9a. Seven spots, one shared across the suture ..... Coccinella septempunctata
  9b. Two spots, none on the suture ..... Adalia bipunctata
  """
