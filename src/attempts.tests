import tasks
import server/scenarios { kill, start }
import ../share/paths { steps_of }
import ./account { joined }
import ./beetles
import ./helpers {
  no_such_trial, path_for, refusal, trial_in_testing, trial_with_key, volunteer_in,
}
import ./main { play }
import ./results
import ./stages
import ./trials
import ./volunteers

with scenarios

test "a volunteer has one path for each beetle, which they can withdraw until closing" {
  play(() => {
    ann = joined("ann")
    id = trial_in_testing(ann)
    bo = volunteer_in(ann, id, "bo")
    bo.send(path_for(id, 12, "1b 3a"))
    expect refusal(bo, path_for(id, 12, "1a 2b")) == "You've already sent a path for beetle 12."

    withdrawal = Server.attempts.withdraw(id, Seen.of(bo.send(Server.attempts.beetle(id, 12))))
    bo.send(withdrawal)
    bo.send(path_for(id, 12, "1a 2b?"))
    expect refusal(bo, withdrawal).contains("has changed")
    kill()
    start([])
    expect bo.send(Server.attempts.tray(id)).map(it => it.answer?.steps)
      == [none, steps_of("1a 2b?"), none, none]

    ann.send(Server.stages.close(id))
    seen = Seen.of(bo.send(Server.attempts.beetle(id, 12)))
    expect refusal(bo, Server.attempts.withdraw(id, seen)) == "This trial has closed."
    expect refusal(bo, path_for(id, 11, "1a 2a")) == "This trial has closed."
  })
}

test "only a volunteer can send a path, during testing, and it has to follow the key" {
  play(() => {
    ann = joined("ann")
    (id, draft) = (trial_in_testing(ann), trial_with_key(ann))
    (bo, cy) = (volunteer_in(ann, id, "bo"), volunteer_in(ann, draft, "cy"))
    expect refusal(ann, path_for(id, 11, "1a 2a"))
      == "You know the answers, so you can't take part."
    expect refusal(cy, path_for(id, 11, "1a 2a")) == no_such_trial
    expect refusal(cy, path_for(draft, 11, "1a 2a")) == "Testing hasn't started yet."
    expect refusal(bo, path_for(id, 99, "1a 2a")) == "There's no beetle 99 in this trial."
    for labels in ["", "2a", "1a", "1a 3a", "1a 2a 3a"] {
      expect refusal(bo, path_for(id, 11, labels))
        == "Those answers don't follow the key from question 1 to a species."
    }
  })
}

test "an identified beetle stays, until its volunteer is removed along with their paths" {
  play(() => {
    ann = joined("ann")
    id = trial_in_testing(ann)
    bo = volunteer_in(ann, id, "bo")
    before_path = copy ann.send(Server.volunteers.roster(id)).volunteers[0]
    bo.send(path_for(id, 11, "1a 2a"))
    expect ann.send(Server.beetles.list(id)).map(it => it.attempt_count) == [1, 0, 0, 0]
    expect refusal(ann, Server.beetles.remove(id, Seen.of(ann.send(Server.beetles.list(id))[0])))
      == "Beetle 11 has been identified, so it can't be removed."

    expect refusal(ann, Server.volunteers.remove(id, Seen.of(before_path))).contains("has changed")
    with_path = copy ann.send(Server.volunteers.roster(id)).volunteers[0]
    ann.send(Server.volunteers.remove(id, Seen.of(with_path)))
    expect ann.send(Server.trials.one(id)).attempt_count == 0
    ann.send(Server.beetles.remove(id, Seen.of(ann.send(Server.beetles.list(id))[0])))
  })
}

test "when paths race the closing, just those that were accepted are kept" {
  set_time_limit(3m)
  play(() => {
    simulate(only: [], () => {
      ann = joined("ann")
      id = trial_in_testing(ann)
      people = ["bo", "cy", "di"].map(name => volunteer_in(ann, id, name))

      // Each volunteer sends two different paths for one beetle, while Ann closes.
      statuses = tasks.map_index(7, i => {
        if i == 6 { return ann.post_call(Server.stages.close(id)).status() }
        people[i / 2].post_call(path_for(id, 11, if i % 2 == 0 { "1a 2a" } else { "1b 3a" }))
          .status()
      })

      for index, person in people {
        accepted = statuses[index * 2..index * 2 + 2].count(status => status == 200)
        expect person.send(Server.trials.one(id)).attempt_count == accepted
      }
    })
  })
}

test "when a path races its beetle's removal, just one of them is saved" {
  set_time_limit(3m)
  play(() => {
    ann = joined("ann")
    id = trial_in_testing(ann)
    bo = volunteer_in(ann, id, "bo")
    removal = Server.beetles.remove(id, Seen.of(ann.send(Server.beetles.list(id))[0]))
    answers = simulate(only: [], () => {
      tasks.map_index(2, i => if i == 0 {
        refusal(bo, path_for(id, 11, "1a 2a"))
      } else {
        refusal(ann, removal)
      })
    })

    was_sent = answers[0] == "allowed"
    expect if was_sent {
      answers[1].contains("has changed")
    } else {
      answers == ["There's no beetle 11 in this trial.", "allowed"]
    }

    ann.send(Server.stages.close(id))
    report = ann.send(Server.results.summary(id))
    expect (report.attempt_count, report.beetles.size) == if was_sent { (1, 4) } else { (0, 3) }
  })
}

test "a path is saved once, even if the server crashes or its disk fails" {
  set_time_limit(3m)
  play(() => {
    ann = joined("ann")
    id = trial_in_testing(ann)
    same_call = volunteer_in(ann, id, "bo").with_header("idempotency-key", "first-path")
    _ = simulate(() => same_call.post_call(path_for(id, 11, "1a 2a")))
    same_call.send(path_for(id, 11, "1a 2a"))
    expect ann.send(Server.trials.one(id)).attempt_count == 1
  })
}
