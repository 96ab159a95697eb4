// The figures that a closed trial shows, worked out from its scored attempts.
import fields
import ../share/keys { Key, Species }
import ../share/paths { ending }
import ./scoring {
  Case, Verdict, arrives_on_track, gets_stuck, goes_astray, is_astray, is_fair, is_stuck,
}
import ./state { Attempt }

pub data Entry { volunteer_id: Text, beetle: Int, species: Species, attempt: Attempt }

// These count only the attempts that reached the question on track. `wrong_by_a` is how many of the
// wrong ones took lead a.
pub data QuestionResult {
  key number: Int,
  reached: Int,
  wrong: Size,
  wrong_by_a: Int,
  stuck: Size,
  unsure: Int,
}

// Two species, and how often each was named as the other. `first` is the one mistaken more often.
pub data Confusion {
  first: Species,
  second: Species,
  first_as_second: Int,
  second_as_first: Int,
  blamed_questions: List<Int>,
}

// `rival` is another species that most whole paths named, which may mean that the label is wrong.
pub data BeetleResult {
  key number: Int,
  species: Species,
  attempts: Int,
  correct: Int,
  stuck: Int,
  rival: Species?,
}

pub BeetleResult is fields.Fields

pub data Report {
  attempt_count: Int,
  correct_count: Int,
  astray_count: Int,
  stuck_count: Int,
  questions: List<QuestionResult>,  // in the key's order
  most_misleading: List<QuestionResult>,
  confusions: List<Confusion>,
  beetles: List<BeetleResult>,
}

// It takes this many people naming the same other species to cast doubt on a label.
const least_for_a_rival = 3

// A question is ranked as if this many more attempts had got it right, so that one unlucky attempt
// doesn't put it first.
const ranking_allowance = 5

pub spec fn Entry.case(self) -> Case {
  Case { species: @species, steps: @attempt.steps, stop: @attempt.stop }
}

// Each question is shown once, with the error rate that these entries give it.
pub spec fn Report.has_rates_of(self, key: Key, entries: [Entry]) -> Bool {
  @attempt_count == entries.size
    and @correct_count == entries.count(it => ending(key, it.attempt.steps) == it.species)
    and @astray_count == entries.count(it => is_astray(key, it.case()))
    and @stuck_count == entries.count(it => is_stuck(key, it.case()))
    and @correct_count + @astray_count + @stuck_count == @attempt_count
    and @questions.size == key.questions.size
    and every index, shown in @questions {
      shown.number == index + 1
        and shown.reached == entries.count(it => arrives_on_track(key, it.case(), index + 1))
        and shown.wrong == entries.count(it => goes_astray(key, it.case(), index + 1))
        and shown.stuck == entries.count(it => gets_stuck(key, it.case(), index + 1))
    }
    and @questions.sum(shown => shown.wrong) == @astray_count
    and @questions.sum(shown => shown.stuck) == @stuck_count
}

// The ranking has just the questions that are blamed, and none comes below a milder one.
pub spec fn Report.is_ranked(self) -> Bool {
  is_permutation(@most_misleading, @questions.filter(it => it.wrong + it.stuck > 0))
    and every j in 0..@most_misleading.size {
      every i in 0..j { not is_worse(@most_misleading[j], @most_misleading[i]) }
    }
}

// This compares (wrong turns + stuck) ÷ (attempts + 5), with both sides multiplied out.
spec fn is_worse(a: QuestionResult, b: QuestionResult) -> Bool {
  (a_blamed, b_blamed) = (a.wrong + a.stuck, b.wrong + b.stuck)
  (a_score, b_score) = (a_blamed * (b.reached + 5), b_blamed * (a.reached + 5))
  a_score > b_score
    or (a_score == b_score and a_blamed > b_blamed)
    or (a_score == b_score and a_blamed == b_blamed and a.number < b.number)
}

// Each pair of species that was confused is listed once, with its mistakes each way, and the pair
// that has the most comes first.
pub spec fn Report.has_confusions_of(self, key: Key, entries: [Entry]) -> Bool {
  (every it in @confusions {
    it.first_as_second == times_mistaken(key, entries, it.first, it.second)
      and it.second_as_first == times_mistaken(key, entries, it.second, it.first)
      and it.first_as_second > 0
  })
    and (every a: Species {
      every b: Species {
        if times_mistaken(key, entries, a, b) > 0 { @confusions.any(it => it.is_of(a, b)) }
      }
    })
    and every j in 0..@confusions.size {
      every i in 0..j {
        @confusions[i].total() >= @confusions[j].total()
          and not @confusions[i].is_of(@confusions[j].first, @confusions[j].second)
      }
    }
}

spec fn times_mistaken(key: Key, entries: [Entry], species: Species, named: Species) -> Int {
  entries.count(
    it => it.species == species and ending(key, it.attempt.steps) == named and named != species
  )
}

spec fn Confusion.total(self) -> Int { @first_as_second + @second_as_first }

spec fn Confusion.is_of(self, a: Species, b: Species) -> Bool {
  (@first == a and @second == b) or (@first == b and @second == a)
}

spec fn are_fair(key: Key, entries: [Entry], verdicts: [Verdict]) -> Bool {
  verdicts.size == entries.size and every index, verdict in verdicts {
    is_fair(key, entries[index].case(), verdict.named, verdict.outcome)
  }
}

pub fn score(key: Key, entries: [Entry]) -> scoring.Scores {
  scoring.score(key, entries.map(it => Case {
    species: it.species,
    steps: it.attempt.steps,
    stop: it.attempt.stop,
  }))
}

pub fn make(key: Key, all_species: Map<Int, Species>, entries: [Entry]) -> Report {
  claim result.has_rates_of(key, entries)
  claim result.is_ranked()
  claim result.has_confusions_of(key, entries)

  // With no stops, every failure is a wrong turn, so nothing else moves a rate or a rank.
  claim if every it in entries { it.attempt.stop is none } {
    result.stuck_count == 0 and every shown in result.questions { shown.stuck == 0 }
  }

  scores = score(key, entries)
  questions = question_results(scores)

  // The blame that's shown adds up to the attempts that weren't correct.
  prove questions.map(it => it.wrong) == scores.tallies.map(it => it.wrong)
  prove questions.sum(it => it.wrong) == scores.tallies.sum(it => it.wrong)
  prove questions.map(it => it.stuck) == scores.tallies.map(it => it.stuck)
  prove questions.sum(it => it.stuck) == scores.tallies.sum(it => it.stuck)
  prove scores.tallies.sum(it => it.wrong) == entries.count(it => is_astray(key, it.case()))
  prove scores.tallies.sum(it => it.stuck) == entries.count(it => is_stuck(key, it.case()))

  // The scoring counted cases and verdicts, and each of those stands for one entry.
  prove every index, shown in questions {
    shown.reached == entries.count(it => arrives_on_track(key, it.case(), index + 1))
  }

  prove every index, shown in questions {
    shown.wrong == entries.count(it => goes_astray(key, it.case(), index + 1))
  }

  prove every index, shown in questions {
    shown.stuck == entries.count(it => gets_stuck(key, it.case(), index + 1))
  }

  prove scores.verdicts.count(it => it.outcome is :correct)
    == entries.count(it => ending(key, it.attempt.steps) == it.species)
  prove scores.verdicts.count(it => it.outcome is :astray(_))
    == entries.count(it => is_astray(key, it.case()))
  prove scores.verdicts.count(it => it.outcome is :stuck(_))
    == entries.count(it => is_stuck(key, it.case()))

  // Each attempt has exactly one outcome.
  prove scores.verdicts.count(it => it.outcome is :correct)
      + scores.verdicts.count(it => it.outcome is :astray(_))
      + scores.verdicts.count(it => it.outcome is :stuck(_))
    == entries.size
  Report {
    attempt_count: entries.size,
    correct_count: scores.verdicts.count(verdict => verdict.outcome is :correct),
    astray_count: scores.verdicts.count(verdict => verdict.outcome is :astray(_)),
    stuck_count: scores.verdicts.count(verdict => verdict.outcome is :stuck(_)),
    questions,
    most_misleading: rank(questions),
    confusions: confusions(group_mistakes(proof_only(key), entries, scores.verdicts)),
    beetles: beetle_results(all_species, entries, scores.verdicts),
  }
}

fn question_results(scores: scoring.Scores) -> List<QuestionResult> {
  claim result.size == scores.tallies.size
  claim every index, shown in result {
    shown.number == index + 1
      and shown.reached == scores.tallies[index].reached
      and shown.wrong == scores.tallies[index].wrong
      and shown.stuck == scores.tallies[index].stuck
  }

  var results = List<QuestionResult>()
  for index, tally in scores.tallies {
    results.push(QuestionResult {
      number: index + 1,
      reached: tally.reached,
      wrong: tally.wrong,
      wrong_by_a: 0,
      stuck: tally.stuck,
      unsure: 0,
    })
  }

  for verdict in scores.verdicts {
    if verdict.outcome is :astray(turn) and turn.side is :a {
      results[turn.question - 1].wrong_by_a += 1
    }

    for step in verdict.on_track {
      if step.is_unsure { results[step.question - 1].unsure += 1 }
    }
  }

  results
}

// The highest score comes first, then the most blamed attempts, and then the earliest question.
fn rank(questions: [QuestionResult]) -> List<QuestionResult> {
  proved require every it in questions { it.wrong + it.stuck <= it.reached }
  claim is_permutation(result, questions.filter(it => it.wrong + it.stuck > 0))
  claim every j in 0..result.size {
    every i in 0..j { not is_worse(result[j], result[i]) }
  }

  // No question comes above one that failed more people in no more attempts.
  claim every j in 0..result.size {
    every i in 0..j {
      result[i].wrong + result[i].stuck >= result[j].wrong + result[j].stuck
        or result[i].reached < result[j].reached
    }
  }

  var misleading = questions.filter(question => question.blamed() > 0)

  // Multiplying across compares scores properly, since each is out of more than none.
  prove is_strict_weak_order(misleading, ranks_above)
  misleading.sort_with(ranks_above)
  misleading
}

fn ranks_above(a: QuestionResult, b: QuestionResult) -> Bool {
  claim result == is_worse(a, b)

  a_score = a.blamed() * (i128(b.reached) + ranking_allowance)
  b_score = b.blamed() * (i128(a.reached) + ranking_allowance)
  (a_score, a.blamed(), b.number) > (b_score, b.blamed(), a.number)
}

fn QuestionResult.blamed(self) -> Int { @wrong + @stuck }

// The blamed question of each mistake, by the true species and the one that was named.
fn group_mistakes(
  key: ProofOnly<Key>,
  entries: [Entry],
  verdicts: [Verdict],
) -> Map<(Species, Species), List<Int>> {
  proved require are_fair(key, entries, verdicts)
  claim every pair: (Species, Species) {
    (result.get(pair)?.size else 0) == times_mistaken(key, entries, pair.0, pair.1)
  }

  claim every _, blamed in result { blamed.size > 0 }

  var mistakes = Map<(Species, Species), List<Int>>()
  for index, verdict in verdicts {
    invariant every pair: (Species, Species) {
      (mistakes.get(pair)?.size else 0) == times_mistaken(key, entries[..index], pair.0, pair.1)
    }

    (:astray(wrong_turn), some(named)) = (verdict.outcome, verdict.named) else continue
    mistakes.get_or_insert((entries[index].species, named), []).push(wrong_turn.question)
  }

  mistakes
}

fn confusions(mistakes: Map<(Species, Species), List<Int>>) -> List<Confusion> {
  claim every it in result {
    mistakes.get((it.first, it.second))?.size == it.first_as_second
      and (mistakes.get((it.second, it.first))?.size else 0) == it.second_as_first
      and (it.first_as_second, it.second) >= (it.second_as_first, it.first)
  }

  claim every (first, second), one_way in mistakes {
    if (one_way.size, second) >= (mistakes.get((second, first))?.size else 0, first) {
      result.any(it => it.first == first and it.second == second)
    }
  }

  claim result.all_distinct(it => (it.first, it.second))
  claim every i in 1..result.size { result[i - 1].total() >= result[i].total() }

  var found = List<Confusion>()
  for (first, second), one_way in mistakes {
    invariant every it in found { not _rest.has((it.first, it.second)) }

    other_way = mistakes.get((second, first)) else []

    // A pair that's confused both ways is listed once, under its commoner mistake.
    if (one_way.size, second) < (other_way.size, first) { continue }
    found.push(Confusion {
      first,
      second,
      first_as_second: one_way.size,
      second_as_first: other_way.size,
      blamed_questions: Set.of(one_way + other_way).into_list().sorted(),
    })
  }

  found.sorted_by(it => (-(it.first_as_second + it.second_as_first), it.first[..], it.second[..]))
}

fn beetle_results(
  all_species: Map<Int, Species>,
  entries: [Entry],
  verdicts: [Verdict],
) -> List<BeetleResult> {
  var positions = Map<Int, List<Int>>()
  for index, entry in entries { positions.get_or_insert(entry.beetle, []).push(index) }

  all_species.map((number, species) => {
    own = positions.get(number) else []
    BeetleResult {
      number,
      species,
      attempts: own.size,
      correct: own.count(at => verdicts[at].outcome is :correct),
      stuck: own.count(at => verdicts[at].outcome is :stuck(_)),
      rival: rival(species, own.filter_map(at => verdicts[at].named)),
    }
  })
}

fn rival(species: Species, names: [Species]) -> Species? {
  names.first_where(name => {
    votes = names.count(other => other == name)
    name != species and votes >= least_for_a_rival and votes * 2 > names.size
  })
}
