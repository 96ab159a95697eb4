// A trial's saved paths, each with its beetle's true species, ready to be scored.
import ../share/keys { Key, Species }
import ../share/paths { ending }
import ./scoring {
  Case, Scores, Verdict, arrives_on_track, gets_stuck, goes_astray, is_astray, is_fair, is_stuck,
}
import ./state { Attempt }

pub data Entry { volunteer_id: Text, beetle: Int, species: Species, attempt: Attempt }

pub spec fn Entry.case(self) -> Case {
  Case { species: @species, steps: @attempt.steps, stop: @attempt.stop }
}

pub spec fn are_fair(key: Key, entries: [Entry], verdicts: [Verdict]) -> Bool {
  verdicts.size == entries.size and every index, verdict in verdicts {
    is_fair(key, entries[index].case(), verdict.named, verdict.outcome)
  }
}

// The scoring counts cases and verdicts, and each of those stands for one entry.
pub fn score(key: Key, entries: [Entry]) -> Scores {
  claim are_fair(key, entries, result.verdicts)
  claim result.verdicts.count(it => it.outcome is :correct)
    == entries.count(it => ending(key, it.attempt.steps) == it.species)
  claim result.verdicts.count(it => it.outcome is :astray(_))
    == entries.count(it => is_astray(key, it.case()))
  claim result.verdicts.count(it => it.outcome is :stuck(_))
    == entries.count(it => is_stuck(key, it.case()))

  // Each attempt has exactly one outcome.
  claim result.verdicts.count(it => it.outcome is :correct)
      + result.verdicts.count(it => it.outcome is :astray(_))
      + result.verdicts.count(it => it.outcome is :stuck(_))
    == entries.size

  claim every index, tally in result.tallies {
    tally.reached == entries.count(it => arrives_on_track(key, it.case(), index + 1))
      and tally.wrong == entries.count(it => goes_astray(key, it.case(), index + 1))
      and tally.stuck == entries.count(it => gets_stuck(key, it.case(), index + 1))
  }

  // The blame adds up to the attempts that weren't correct.
  claim result.tallies.sum(it => it.wrong) == entries.count(it => is_astray(key, it.case()))
  claim result.tallies.sum(it => it.stuck) == entries.count(it => is_stuck(key, it.case()))

  scoring.score(key, entries.map(it => Case {
    species: it.species,
    steps: it.attempt.steps,
    stop: it.attempt.stop,
  }))
}
