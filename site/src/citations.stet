// Finds the figures that a lead mentions, as in "(Fig. 3)", "figs 2a, 5" or "Figures 4–6".
// README.md gives the rule.
import unicode
import ../../share/keys { is_dash, max_figure_number }
import ../../src/figures { ListedFigure }

// What the draft names under a lead, and volunteers then see beside it.
pub fn figures_beside(wording: Str, all_figures: [ListedFigure]) -> List<ListedFigure> {
  cited = Set.of(cited_figures(wording))
  all_figures.filter(figure => cited.has(figure.number))
}

fn cited_figures(wording: Str) -> List<Int> {
  text = wording.lower_ascii()
  var numbers = Set<Int>(), rest: Str = text
  while rest.cut_text("fig").1 is some(mention) {
    (suffix, after) = unicode.split_prefix_where(mention, unicode.is_letter)
    if suffix is "" | "s" | "ure" | "ures" {
      for (first, last) in list_at_start(skip(after, c => c is '.' | ' ')) {
        for number in first..=min(last, max_figure_number) { numbers.add(number) }
      }
    }

    rest = after
  }

  numbers.into_list()
}

// The first and last figure of a range. They're the same for a figure by itself.
type Range = (Int, Int)

// A number after a comma may be a count or a length, so it's only a figure if no words go with it.
fn list_at_start(text: Str) -> List<Range> {
  var rest = text
  var ranges = read_ranges(edit rest)
  while rest.strip_prefix(",") is some(after_comma) {
    rest = after_comma
    more = read_ranges(edit rest)
    if not starts_with_break(rest) { break }
    ranges.append(more)
  }

  ranges
}

fn starts_with_break(text: Str) -> Bool {
  is_decimal_point = text.strip_prefix(".") is some(after) and not cut_digits(after).0.is_empty()
  marks = [",", ";", ")", "]", "\}", ".", "!", "?", "…"]
  text.is_empty() or (marks.any(mark => text.starts_with(mark)) and not is_decimal_point)
}

// Takes figure numbers and ranges, with any "and" or "&", from the start of `text`.
fn read_ranges(edit text: Str) -> List<Range> {
  var ranges = List<Range>()
  loop {
    text = skip(text, c => c is ' ' | '&')
    if text.strip_prefix("and") is some(rest) {
      text = rest
    } else {
      ranges.push(read_range(edit text) else return ranges)
    }
  }
}

fn read_range(edit text: Str) -> Range? {
  (digits, after_digits) = cut_digits(text)
  first = try digits.to_int()
  var last = first
  text = skip_parts(after_digits)
  while strip_range_mark(text) is some(end) {
    (end_digits, rest) = cut_digits(end)
    if end_digits.is_empty() { break }

    // "11–2" is short for 11–12.
    shared = digits[..max(0, digits.size - end_digits.size)]
    last = "{shared}{end_digits}".to_int() else break
    text = skip_parts(rest)
  }

  (first, max(first, last))
}

// Skips the letters of "2a" or "9a-c".
fn skip_parts(text: Str) -> Str {
  rest = strip_part(text) else return text
  end = strip_range_mark(rest) else return rest
  strip_part(end) else rest
}

// A figure's parts may be run together, as in "2ab", but the letters of "3mm" or "2nd" aren't any.
fn strip_part(text: Str) -> Str? {
  (word, _) = unicode.split_prefix_where(text, c => c is 'a'..='z')
  letters = word.strip_suffix("to") else word
  is_part = letters.size == 1 or (letters.size > 1 and letters.chars.all(c => c is 'a'..='h'))
  if is_part { text[letters.size..] } else { none }
}

fn strip_range_mark(text: Str) -> Str? {
  start = skip(text, c => c == ' ')
  (word, after_word) = unicode.split_prefix_where(start, unicode.is_letter)
  rest = if word == "to" { after_word } else { skip(start, is_dash) }
  if rest.size < start.size { skip(rest, c => c == ' ') } else { none }
}

fn cut_digits(text: Str) -> (Str, Str) { unicode.split_prefix_where(text, c => c.is_digit()) }

fn skip(text: Str, is_skipped: fn(Char) -> Bool) -> Str {
  unicode.split_prefix_where(text, is_skipped).1
}

expect cited_figures("Claw toothed (Fig. 3), 5 mm long") == [3]
expect cited_figures("As in fig.12b, 5 mm long (Figure 2)") == [12, 2]
expect cited_figures("Figs 2a, 5 & 7 and 2b; 3 spots") == [2, 5, 7]
expect cited_figures("Margins raised (Figures 4–6, 9a-c)") == [4, 5, 6, 9]
expect cited_figures("Figs 998–1000000000") == [998, 999]
expect cited_figures("On figwort, in a configuration of 3 spots").is_empty()
