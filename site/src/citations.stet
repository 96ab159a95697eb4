// Finds the figures that a lead mentions, as in "(Fig. 3)", "figs 2a, 5" or "Figures 4–6".
import unicode

pub fn cited_figures(wording: Str) -> List<Int> {
  var numbers = List<Int>()
  for mention in wording.lower_ascii().split_text("fig").list()[1..] {
    (suffix, rest) = unicode.split_prefix_where(mention, unicode.is_letter)
    match suffix {
      "" | "ure" => if numbers_at_start(rest).first() is some(number) { numbers.push(number) }
      "s" | "ures" => numbers.extend(numbers_at_start(rest))
      else => {}
    }
  }

  Set.of(numbers).into_list()
}

// The list ends at a closing bracket, a semicolon, or a word that isn't part of it.
fn numbers_at_start(text: Str) -> List<Int> {
  (list, _) = unicode.split_prefix_where(text, c => c is not ')' | ']' | ';')
  var numbers = List<Int>()
  for word in unicode.split_where(list, c => c is ' ' | ',' | '.' | '&') {
    if word is "" | "and" { continue }
    ends = unicode.split_where(word, c => c is '-' | '–').filter_map(leading_number)
    (some(first), some(last)) = (ends.first(), ends.last()) else break
    for number in first..=min(last, 999) { numbers.push(number) }
  }

  numbers
}

fn leading_number(word: Str) -> Int? {
  unicode.split_prefix_where(word, c => c.is_digit()).0.to_int()
}

expect cited_figures("Claw toothed (Fig. 3), 5 mm long") == [3]
expect cited_figures("As in fig.12b, 5 mm long (Figure 2)") == [12, 2]
expect cited_figures("Figs 2a, 5 & 7 and 2b; 3 spots") == [2, 5, 7]
expect cited_figures("Margins raised (Figures 4–6, 9a-c)") == [4, 5, 6, 9]
expect cited_figures("On figwort, in a configuration of 3 spots").is_empty()
