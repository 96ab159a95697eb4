// Each question is given as its wrong turns, its stuck attempts and its arrivals.
fn ranked_numbers(counts: [(Int, Int, Int)]) -> List<Int> {
  questions = List.filled_by(counts.size, i => {
    (wrong, stuck, reached) = counts[i]
    QuestionResult { number: i + 1, reached, wrong, wrong_by_a: 0, stuck, unsure: 0 }
  })

  rank(questions).map(it => it.number)
}

test "questions are ranked by score, then by wrong turns, and then by number" {
  // These score 1/9, 0, 2/13, 1/6, 0, 2/13, 1/7 and 1/7.
  counts = [(1, 0, 4), (0, 0, 9), (2, 0, 8), (1, 0, 1), (0, 0, 0), (2, 0, 8), (1, 0, 2), (5, 0, 30)]
  expect ranked_numbers(counts) == [4, 3, 6, 8, 7, 1]
}

test "a stuck attempt counts as much as a wrong turn, in a score and in a tie" {
  // These score 1/6, 0, 1/6, 1/6 and 1/5.
  expect ranked_numbers([(1, 0, 1), (0, 0, 8), (0, 2, 7), (2, 0, 7), (1, 1, 5)]) == [5, 3, 4, 1]
}

test "scores that are too close for a float to tell apart aren't a tie" {
  counts = [(1_000_000_001, 0, 2_999_999_997), (1_000_000_000, 0, 2_999_999_994)]
  expect ranked_numbers(counts) == [2, 1]
}
