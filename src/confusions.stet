// Which species were taken for each other.
import ../share/findings { Confusion }
import ../share/keys { Key, Species }
import ./entry { Entry, are_fair }
import ./report_claims { times_mistaken, total }
import ./scoring { Verdict }

// The blamed question of each mistake, by the true species and the one that was named.
pub fn group_mistakes(
  key: ProofOnly<Key>,
  entries: [Entry],
  verdicts: [Verdict],
) -> Map<(Species, Species), List<Int>> {
  proved require are_fair(key, entries, verdicts)
  claim every pair: (Species, Species) {
    (result.get(pair)?.size else 0) == times_mistaken(key, entries, pair.0, pair.1)
  }

  claim every _, blamed in result { blamed.size > 0 }

  var mistakes = Map<(Species, Species), List<Int>>()
  for index, verdict in verdicts {
    invariant every pair: (Species, Species) {
      (mistakes.get(pair)?.size else 0) == times_mistaken(key, entries[..index], pair.0, pair.1)
    }

    (:astray(wrong_turn), some(named)) = (verdict.outcome, verdict.named) else continue
    mistakes.get_or_insert((entries[index].species, named), []).push(wrong_turn.question)
  }

  mistakes
}

// The pair that has the most mistakes comes first.
pub fn list_pairs(mistakes: Map<(Species, Species), List<Int>>) -> List<Confusion> {
  claim every it in result {
    mistakes.get((it.first, it.second))?.size == it.first_as_second
      and (mistakes.get((it.second, it.first))?.size else 0) == it.second_as_first
      and (it.first_as_second, it.second) >= (it.second_as_first, it.first)
  }

  claim every (first, second), one_way in mistakes {
    if (one_way.size, second) >= (mistakes.get((second, first))?.size else 0, first) {
      result.any(it => it.first == first and it.second == second)
    }
  }

  claim result.all_distinct(it => (it.first, it.second))
  claim every i in 1..result.size { total(result[i - 1]) >= total(result[i]) }

  var found = List<Confusion>()
  for (first, second), one_way in mistakes {
    invariant every it in found { not _rest.has((it.first, it.second)) }

    other_way = mistakes.get((second, first)) else []

    // A pair that's confused both ways is listed once, under its commoner mistake.
    if (one_way.size, second) < (other_way.size, first) { continue }
    found.push(Confusion {
      first,
      second,
      first_as_second: one_way.size,
      second_as_first: other_way.size,
      blamed_questions: Set.of(one_way + other_way).into_list().sorted(),
    })
  }

  found.sorted_by(it => (-(it.first_as_second + it.second_as_first), it.first[..], it.second[..]))
}
