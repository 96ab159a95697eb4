// Which questions misled people most.
import ../share/findings { QuestionResult }
import ./report_claims { is_worse }

// A question is ranked as if this many more attempts had got it right, so that one unlucky attempt
// doesn't put it first.
const ranking_allowance = 5

// The highest score comes first, then the most blamed attempts, and then the earliest question.
pub fn rank(questions: [QuestionResult]) -> List<QuestionResult> {
  proved require every it in questions { it.wrong + it.stuck <= it.reached }
  claim is_permutation(result, questions.filter(it => it.wrong + it.stuck > 0))
  claim every j in 0..result.size {
    every i in 0..j { not is_worse(result[j], result[i]) }
  }

  // No question comes above one that failed more people in no more attempts.
  claim every j in 0..result.size {
    every i in 0..j {
      result[i].wrong + result[i].stuck >= result[j].wrong + result[j].stuck
        or result[i].reached < result[j].reached
    }
  }

  var misleading = questions.filter(question => question.blamed() > 0)

  // Multiplying across compares scores properly, since each is out of more than none.
  prove is_strict_weak_order(misleading, ranks_above)
  misleading.sort_with(ranks_above)
  misleading
}

fn ranks_above(a: QuestionResult, b: QuestionResult) -> Bool {
  claim result == is_worse(a, b)

  a_score = a.blamed() * (i128(b.reached) + ranking_allowance)
  b_score = b.blamed() * (i128(a.reached) + ranking_allowance)
  (a_score, a.blamed(), b.number) > (b_score, b.blamed(), a.number)
}
