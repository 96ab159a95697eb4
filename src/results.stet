// What a closed trial shows its author and its volunteers.
import csv
import server/backend { User }
import ../share/findings { Report }
import ../share/keys { Key, Species }
import ../share/outcomes { Outcome }
import ../share/paths { Step, Stop }
import ./access
import ./entry { Entry, score }
import ./report
import ./report_claims { has_confusions_of, has_rates_of, is_ranked }
import ./scoring { Verdict, is_fair }
import ./soundness
import ./state { State }
import ./wrong_turns { reaches }

pub type Selection = mine | of_beetle(Int) | troubled_by(question: Int)

pub data MarkedAttempt {
  volunteer: Text,
  beetle: Int,
  species: Species,
  named: Species?,
  steps: List<Step>,
  stop: Stop?,
  outcome: Outcome,
  note: Text,
}

export query summary(user: User, db: State, id: Text) -> Report {
  claim succeeds == access.is_revealed_to(db, user, id)
  claim if succeeds {
    db.trials.row(id) is some(trial) and has_rates_of(result, trial.key, saved_entries(db, id))
  }

  claim if succeeds { is_ranked(result) }
  claim if succeeds {
    db.trials.row(id) is some(trial) and has_confusions_of(result, trial.key, saved_entries(db, id))
  }

  key = access.trial(db, user, id, :see_results).key
  report.make(key, access.true_species(db, user, id), entries(db, user, id))
}

export query marked(user: User, db: State, id: Text, selection: Selection) -> List<MarkedAttempt> {
  claim succeeds == access.is_revealed_to(db, user, id)
  claim if succeeds and selection is :of_beetle(number) {
    result.size == saved_entries(db, id).count(entry => entry.beetle == number)
  }

  claim if succeeds and selection is :mine {
    result.size == saved_entries(db, id).count(entry => entry.volunteer_id == user.id)
  }

  // Each is a saved path, blamed on the question where it went astray or got stuck.
  claim if succeeds {
    db.trials.row(id) is some(trial) and every shown in result {
      saved_entries(db, id).any(entry => shown.is_marking_of(trial.key, entry))
    }
  }

  // Only the author is sent anyone's name.
  claim if succeeds and not db.is_author(user.id, id) {
    every shown in result { shown.is_nameless() }
  }

  mark(db, user, id, (entry, verdict) => match selection {
    :mine => entry.volunteer_id == user.id
    :of_beetle(number) => entry.beetle == number
    :troubled_by(number) => verdict.outcome.blames(number) or verdict.doubted(number)
  })
}

spec fn MarkedAttempt.is_marking_of(self, key: Key, entry: Entry) -> Bool {
  (@beetle, @species, @steps, @stop, @note)
      == (entry.beetle, entry.species, entry.attempt.steps, entry.attempt.stop, entry.attempt.note)
    and is_fair(key, entry.case(), @named, @outcome)
}

spec fn MarkedAttempt.is_nameless(self) -> Bool {
  @volunteer == "You" or @volunteer == "A volunteer"
}

const headings: List<Text> = [
  "Beetle", "Volunteer", "True species", "Named as", "First wrong turn", "Path", "Note",
  "Stopped at", "Reason",
]

export query spreadsheet(user: User, db: State, id: Text) -> Text {
  _ = access.trial(db, user, id, :wrap_up)
  var sheet = csv.Writer.for_people(',', [:general] + List.filled(8, :words))
  sheet.write_row(headings)
  for it in mark(db, user, id, (_, _) => true) { sheet.write_row(it.cells()) }

  // Excel needs this mark to read accents.
  "\u{feff}{sheet.take_text()}"
}

fn MarkedAttempt.cells(self) -> List<Text> {
  [
    "{@beetle}",
    @volunteer,
    @species,
    @named else "",
    @outcome.wrong_turn()?.label() else "",
    paths.write(@steps),
    @note,
    @stop.map(stop => "{stop.question}") else "",
    @stop?.reason.label else "",
  ]
}

fn mark(
  db: State,
  user: User,
  id: Str,
  is_wanted: fn(Entry, Verdict) -> Bool,
) -> List<MarkedAttempt> {
  trial = access.trial(db, user, id, :see_results)
  all_entries = entries(db, user, id)
  var found = List<MarkedAttempt>()
  for index, verdict in score(trial.key, all_entries).verdicts {
    invariant trial.author_id == user.id or every shown in found { shown.is_nameless() }

    entry = all_entries[index]
    if not is_wanted(entry, verdict) { continue }
    found.push(MarkedAttempt {
      volunteer: access.volunteer_name(db, user, trial, entry.volunteer_id),
      beetle: entry.beetle,
      species: entry.species,
      named: verdict.named,
      steps: entry.attempt.steps,
      stop: entry.attempt.stop,
      outcome: verdict.outcome,
      note: entry.attempt.note,
    })
  }

  // They're saved in the order of their volunteers, which would show whose path is whose.
  found.sorted_by(
    it => (
      it.beetle,
      paths.write(it.steps),
      it.stop?.reason.name else "",
      it.note[..],
      it.volunteer[..],
    )
  )
}

fn entries(db: State, user: User, id: Str) -> List<Entry> {
  claim if succeeds { result == saved_entries(db, id) }

  all_species = access.true_species(db, user, id)
  access.all_attempts(db, user, id).map((((_, volunteer_id, beetle), attempt)) => {
    species = all_species.get(beetle) else panic("a path's beetle stays in the trial")
    Entry { volunteer_id, beetle, species, attempt }
  })
}

// Each of a trial's saved paths, once, with the saved species of its own beetle. If a path had no
// beetle, `entries` would panic, so the "?" is never scored.
spec fn saved_entries(db: State, id: Str) -> [Entry] {
  db.saved_attempts(id).map((((_, volunteer_id, beetle), attempt)) => {
    Entry { volunteer_id, beetle, species: db.saved_species(id, beetle) else "?", attempt }
  })
}

// `scoring.score` requires this, so no path that the server saved can stop a trial's results.
pub proof fn saved_paths_can_be_scored(db: State, id: Text) {
  require soundness.is_sound(db)
  claim if db.trials.row(id) is some(trial) {
    every entry in saved_entries(db, id) {
      db.saved_species(id, entry.beetle) == entry.species
        and paths.is_path(trial.key, entry.attempt.steps, entry.attempt.stop)
        and reaches(trial.key, :question(1), entry.species)
    }
  }
}
