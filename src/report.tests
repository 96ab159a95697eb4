import ../share/keys { forked_key }
import ../share/paths { steps_of }

// Beetles 1 to 4 are species A to D.
fn report_of(paths: [(Int, Str)]) -> Report {
  names = forked_key().species()
  entries = paths.map(((beetle, labels)) => Entry {
    volunteer_id: "",
    beetle,
    species: names[beetle - 1],
    attempt: Attempt { steps: steps_of(labels) },
  })

  make(forked_key(), Map.of([1, 2, 3, 4], number => (number, names[number - 1])), entries)
}

test "a trial with no attempts has an empty report" {
  report = report_of([])
  expect report.most_misleading.is_empty() and report.confusions.is_empty()
  expect report.beetles.map(it => it.attempts) == [0, 0, 0, 0]
}

// Each question is given as its wrong turns, its stuck attempts and its arrivals.
fn ranked_numbers(counts: [(Int, Int, Int)]) -> List<Int> {
  questions = List.filled_by(counts.size, i => {
    (wrong, stuck, reached) = counts[i]
    QuestionResult { number: i + 1, reached, wrong, wrong_by_a: 0, stuck, unsure: 0 }
  })

  rank(questions).map(it => it.number)
}

test "questions are ranked by score, then by wrong turns, and then by number" {
  // These score 1/9, 0, 2/13, 1/6, 0, 2/13, 1/7 and 1/7.
  counts = [(1, 0, 4), (0, 0, 9), (2, 0, 8), (1, 0, 1), (0, 0, 0), (2, 0, 8), (1, 0, 2), (5, 0, 30)]
  expect ranked_numbers(counts) == [4, 3, 6, 8, 7, 1]
}

test "a stuck attempt counts as much as a wrong turn, in a score and in a tie" {
  // These score 1/6, 0, 1/6, 1/6 and 1/5.
  expect ranked_numbers([(1, 0, 1), (0, 0, 8), (0, 2, 7), (2, 0, 7), (1, 1, 5)]) == [5, 3, 4, 1]
}

test "scores that are too close for a float to tell apart aren't a tie" {
  counts = [(1_000_000_001, 0, 2_999_999_997), (1_000_000_000, 0, 2_999_999_994)]
  expect ranked_numbers(counts) == [2, 1]
}

test "doubts and wrong leads are only counted while an attempt is on track" {
  report =
    report_of([(3, "1b 3b? 4a?"), (4, "1b 3a"), (4, "1b 3a"), (4, "1b 3b? 4a"), (2, "1b 3a?")])
  expect report.questions[2]
    == QuestionResult { number: 3, reached: 4, wrong: 3, wrong_by_a: 2, stuck: 0, unsure: 2 }
  expect report.questions[3].unsure == 0 and report.correct_count == 1
}

test "a pair of species is listed once, with its mistakes each way" {
  report = report_of([
    (3, "1b 3b 4a"),
    (4, "1b 3a"),
    (4, "1b 3a"),
    (2, "1a 2a"),
    (1, "1a 2b"),
    (2, "1b 3b 4b"),
    (1, "1a 2b"),
    (3, "1a 2b"),
  ])

  expect report.confusions.map(it => (it.first, it.second, it.first_as_second, it.second_as_first))
    == [("A", "B", 2, 2), ("D", "C", 2, 1), ("C", "B", 1, 0)]
  expect report.confusions[0].blamed_questions == [1, 2]
}

expect rival("A", ["B", "A", "B", "C", "B"]) == "B"
expect rival("A", ["B", "B"]) is none
expect rival("A", ["B", "B", "B", "A", "A", "C"]) is none
expect rival("A", ["A", "A", "A"]) is none
