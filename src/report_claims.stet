// What's claimed of a report. Nothing runs this, and it stays apart from the code that it checks.
import ../share/findings { Confusion, QuestionResult, Report }
import ../share/keys { Key, Species }
import ../share/paths { ending }
import ./entry { Entry }
import ./scoring { arrives_on_track, gets_stuck, goes_astray, is_astray, is_stuck }

// Each question is shown once, with the error rate that these entries give it.
pub spec fn has_rates_of(report: Report, key: Key, entries: [Entry]) -> Bool {
  report.attempt_count == entries.size
    and report.correct_count == entries.count(it => ending(key, it.attempt.steps) == it.species)
    and report.astray_count == entries.count(it => is_astray(key, it.case()))
    and report.stuck_count == entries.count(it => is_stuck(key, it.case()))
    and report.correct_count + report.astray_count + report.stuck_count == report.attempt_count
    and report.questions.size == key.questions.size
    and every index, shown in report.questions {
      shown.number == index + 1
        and shown.reached == entries.count(it => arrives_on_track(key, it.case(), index + 1))
        and shown.wrong == entries.count(it => goes_astray(key, it.case(), index + 1))
        and shown.stuck == entries.count(it => gets_stuck(key, it.case(), index + 1))
    }
    and report.questions.sum(shown => shown.wrong) == report.astray_count
    and report.questions.sum(shown => shown.stuck) == report.stuck_count
}

// The ranking has just the questions that are blamed, and none comes below a milder one.
pub spec fn is_ranked(report: Report) -> Bool {
  is_permutation(report.most_misleading, report.questions.filter(it => it.wrong + it.stuck > 0))
    and every j in 0..report.most_misleading.size {
      every i in 0..j {
        not is_worse(report.most_misleading[j], report.most_misleading[i])
      }
    }
}

// This compares (wrong turns + stuck) ÷ (attempts + 5), with both sides multiplied out.
pub spec fn is_worse(a: QuestionResult, b: QuestionResult) -> Bool {
  (a_blamed, b_blamed) = (a.wrong + a.stuck, b.wrong + b.stuck)
  (a_score, b_score) = (a_blamed * (b.reached + 5), b_blamed * (a.reached + 5))
  a_score > b_score
    or (a_score == b_score and a_blamed > b_blamed)
    or (a_score == b_score and a_blamed == b_blamed and a.number < b.number)
}

// Each pair of species that was confused is listed once, with its mistakes each way, and the pair
// that has the most comes first.
pub spec fn has_confusions_of(report: Report, key: Key, entries: [Entry]) -> Bool {
  (every it in report.confusions {
    it.first_as_second == times_mistaken(key, entries, it.first, it.second)
      and it.second_as_first == times_mistaken(key, entries, it.second, it.first)
      and it.first_as_second > 0
  })
    and (every a: Species {
      every b: Species {
        if times_mistaken(key, entries, a, b) > 0 { report.confusions.any(it => is_of(it, a, b)) }
      }
    })
    and every j in 0..report.confusions.size {
      every i in 0..j {
        (above, below) = (report.confusions[i], report.confusions[j])
        total(above) >= total(below) and not is_of(above, below.first, below.second)
      }
    }
}

pub spec fn times_mistaken(key: Key, entries: [Entry], species: Species, named: Species) -> Int {
  entries.count(
    it => it.species == species and ending(key, it.attempt.steps) == named and named != species
  )
}

pub spec fn total(confusion: Confusion) -> Int {
  confusion.first_as_second + confusion.second_as_first
}

spec fn is_of(confusion: Confusion, a: Species, b: Species) -> Bool {
  (confusion.first == a and confusion.second == b)
    or (confusion.first == b and confusion.second == a)
}
