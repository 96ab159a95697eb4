// These set a list of figures in print, in every style, and expect to get just that list back.

table Word | text: Str {
  fig      | "Fig. "
  figs     | "Figs "
  dotted   | "figs. "
  tight    | "FIG."
  figure   | "Figure "
  figures  | "figures "
}

table Link  | text: Str {
  comma     | ", "
  tight     | ","
  word      | " and "
  ampersand | " & "
  both      | ", and "
}

table Through | text: Str {
  hyphen      | "-"
  unbreakable | "\u{2011}"
  doubled     | "--"
  en_dash     | "–"
  em_dash     | "—"
  minus       | "−"
  word        | "to"
}

table Parts | text: Str {
  whole     | ""
  one       | "a"
  capital   | "T"
  several   | "ab"
  range     | "a-c"
  spaced    | "B to D"
}

// What the lead goes on to say. None of these numbers is a figure.
table Sequel | text: Str {
  nothing    | ""
  full_stop  | "."
  sentence   | ". 4 spots on each side"
  question   | "? 4, 5 or 6"
  semicolon  | "; 3, 4 or 5 spots"
  bracket    | "), 4, 5 or 6 spots"
  square     | "] 4 mm"
  words      | ", with 3 spots, 4 or 5"
  count      | ", 3 setae, 4, 5"
  two_counts | ", 3 and 4 setae"
  length     | ", 3–4 mm long"
  spelled    | ", 3 to 4 mm"
  tight      | ", 3mm)"
  microns    | ", 30µm"
  decimal    | ", 1.2-3 mm long"
  bare       | ", 1.5)"
  share      | ", 50%"
  ordinal    | ", 2nd and 3rd"
  name       | ", 7-spotted"
  plant      | ", 3 figwort leaves"
}

type First = Int where 1 <= it <= 980
type Extra = Int where 0 <= it <= 19

// One figure, or a range that has `extra` more.
data Entry {
  link: Link,
  first: First,
  extra: Extra,
  parts: Parts,
  through: Through,
  spaces: (Bool, Bool),
  is_short: Bool,
}

fn Entry.text(self) -> Text {
  if @extra == 0 { return "{@first}{@parts.text}" }
  last = @first + @extra
  printed = if @is_short and last / 10 == @first / 10 {
    last % 10
  } else if @is_short and last / 100 == @first / 100 {
    last % 100
  } else {
    last
  }

  "{@first}{space(@spaces.0)}{@through.text}{space(@spaces.1)}{printed}"
}

fn space(is_there: Bool) -> Str {
  if is_there { " " } else { "" }
}

data Citation { word: Word, entries: List<Entry>, sequel: Sequel } where 1 <= entries.size <= 4

test "a lead cites the figures in its lists, and no number that comes after one" (
  citations: List<Citation>,
) {
  var sentences = List<Text>(), wanted = Set<Int>()
  for citation in citations {
    var sentence = "With 2 spots, as in {citation.word.text}"
    for index, entry in citation.entries {
      if index > 0 { sentence.add(entry.link.text) }
      sentence.add(entry.text())
      for number in entry.first..=entry.first + entry.extra { wanted.add(number) }
    }

    sentences.push(sentence + citation.sequel.text)
  }

  expect cited_figures(sentences.join(". ")).sorted() == wanted.into_list().sorted()
}

test "a range that runs backward, even with its first number's digits, is its first figure" {
  (first, last) = each((5, 3), (12, 1), (19, 2), (21, 19), (120, 15), (7, 0))
  expect cited_figures("Figs {first}{each(Through.all).text}{last}, 200") == [first, 200]
}

// Before any comma, words don't stop a number from being a figure.
test cited_figures {
  "Figs 1 and 2 show the claw, 3, 4" => [1, 2]
  "Fig. 2 and 3 spots"               => [2, 3]
  "Fig. 2 – 3 mm long"               => [2, 3]
  "Fig. 2 - a small one"             => [2]
  "Fig. 2 toward 4"                  => [2]
  "Fig. 2: 3 spots"                  => [2]
  "Figs 1a–3b"                       => [1, 2, 3]
  "Figs 998–5000"                    => [998, 999]
  "Figs 3–99999999999999999999"      => [3]
}

test "any text can be read" (start: Text, end: Text) {
  expect cited_figures("Fig. 1; {start} figs 2{end}").first() == 1
}
