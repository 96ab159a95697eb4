import calls { Edit }
import server/scenarios { kill, start }
import ./account { joined, signed_in }
import ./beetles
import ./helpers { forked_trial_with_ten_paths, no_such_trial, refusal }
import ./main { play }
import ./stages

with scenarios

test "nobody sees results before closing, and strangers never do" {
  play(() => {
    trial = forked_trial_with_ten_paths()
    for person in [copy trial.ann, copy trial.bo] {
      sealed = "The results are sealed until the trial closes."
      expect refusal(person, Server.results.summary(trial.id)) == sealed
      expect refusal(person, Server.results.marked(trial.id, :of_beetle(11))) == sealed
    }

    expect refusal(trial.ann, Server.results.spreadsheet(trial.id)) == "Close the trial first."
    trial.ann.send(Server.stages.close(trial.id))
    for stranger in [joined("mal"), signed_in("admin")] {
      expect refusal(stranger, Server.results.summary(trial.id)) == no_such_trial
      expect refusal(stranger, Server.results.marked(trial.id, :mine)) == no_such_trial
    }
  })
}

test "everyone gets the same results, even after a restart, but only the author gets names" {
  play(() => {
    trial = forked_trial_with_ten_paths()
    trial.ann.send(Server.stages.close(trial.id))
    authors_report = trial.ann.send(Server.results.summary(trial.id))
    kill()
    start([])
    expect trial.bo.send(Server.results.summary(trial.id)) == authors_report

    of_beetle = Server.results.marked(trial.id, :of_beetle(12))
    expect trial.ann.send(of_beetle).map(it => it.volunteer) == ["bo", "di", "cy"]
    expect trial.bo.send(of_beetle).map(it => it.volunteer) == ["You", "A volunteer", "A volunteer"]
  })
}

test "paths are marked against a species that was corrected after they were sent" {
  play(() => {
    trial = forked_trial_with_ten_paths()
    _ = trial.ann.send(Server.beetles.correct(trial.id, 14, Edit.of("D", "C")))
    trial.ann.send(Server.stages.close(trial.id))
    expect trial.ann.send(Server.results.summary(trial.id)).beetles[3].correct == 3
  })
}
