// Puts a closed trial's report together from its scored attempts.
import ../share/findings { QuestionResult, Report }
import ../share/keys { Key, Species }
import ./beetle_results
import ./confusions
import ./entry { Entry, score }
import ./ranking
import ./report_claims { has_confusions_of, has_rates_of, is_ranked }
import ./scoring { Scores }

pub fn make(key: Key, all_species: Map<Int, Species>, entries: [Entry]) -> Report {
  claim has_rates_of(result, key, entries)
  claim is_ranked(result)
  claim has_confusions_of(result, key, entries)

  scores = score(key, entries)
  questions = question_results(scores)
  mistakes = confusions.group_mistakes(proof_only(key), entries, scores.verdicts)
  Report {
    attempt_count: entries.size,
    correct_count: scores.verdicts.count(verdict => verdict.outcome is :correct),
    astray_count: scores.verdicts.count(verdict => verdict.outcome is :astray(_)),
    stuck_count: scores.verdicts.count(verdict => verdict.outcome is :stuck(_)),
    questions,
    most_misleading: ranking.rank(questions),
    confusions: confusions.list_pairs(mistakes),
    beetles: beetle_results.make(all_species, entries, scores.verdicts),
  }
}

fn question_results(scores: Scores) -> List<QuestionResult> {
  claim result.size == scores.tallies.size
  claim every index, shown in result {
    shown.number == index + 1
      and shown.reached == scores.tallies[index].reached
      and shown.wrong == scores.tallies[index].wrong
      and shown.stuck == scores.tallies[index].stuck
  }

  claim result.sum(it => it.wrong) == scores.tallies.sum(it => it.wrong)
  claim result.sum(it => it.stuck) == scores.tallies.sum(it => it.stuck)

  var results = List<QuestionResult>()
  for index, tally in scores.tallies {
    results.push(QuestionResult {
      number: index + 1,
      reached: tally.reached,
      wrong: tally.wrong,
      wrong_by_a: 0,
      stuck: tally.stuck,
      unsure: 0,
    })
  }

  for verdict in scores.verdicts {
    if verdict.outcome is :astray(turn) and turn.side is :a {
      results[turn.question - 1].wrong_by_a += 1
    }

    for step in verdict.on_track {
      if step.is_unsure { results[step.question - 1].unsure += 1 }
    }
  }

  results
}
