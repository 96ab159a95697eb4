import ../share/keys { forked_key }
import ../share/paths { steps_of }
import ./state { Attempt }

// Beetles 1 to 4 are species A to D.
fn report_of(paths: [(Int, Str)]) -> Report {
  names = forked_key().species()
  entries = paths.map(((beetle, labels)) => Entry {
    volunteer_id: "",
    beetle,
    species: names[beetle - 1],
    attempt: Attempt { steps: steps_of(labels) },
  })

  make(forked_key(), Map.of([1, 2, 3, 4], number => (number, names[number - 1])), entries)
}

test "a trial with no attempts has an empty report" {
  report = report_of([])
  expect report.most_misleading.is_empty() and report.confusions.is_empty()
  expect report.beetles.map(it => it.attempts) == [0, 0, 0, 0]
}

test "doubts and wrong leads are only counted while an attempt is on track" {
  report =
    report_of([(3, "1b 3b? 4a?"), (4, "1b 3a"), (4, "1b 3a"), (4, "1b 3b? 4a"), (2, "1b 3a?")])
  expect report.questions[2]
    == QuestionResult { number: 3, reached: 4, wrong: 3, wrong_by_a: 2, stuck: 0, unsure: 2 }
  expect report.questions[3].unsure == 0 and report.correct_count == 1
}

test "a pair of species is listed once, with its mistakes each way" {
  report = report_of([
    (3, "1b 3b 4a"),
    (4, "1b 3a"),
    (4, "1b 3a"),
    (2, "1a 2a"),
    (1, "1a 2b"),
    (2, "1b 3b 4b"),
    (1, "1a 2b"),
    (3, "1a 2b"),
  ])

  expect report.confusions.map(it => (it.first, it.second, it.first_as_second, it.second_as_first))
    == [("A", "B", 2, 2), ("D", "C", 2, 1), ("C", "B", 1, 0)]
  expect report.confusions[0].blamed_questions == [1, 2]
}
