import tasks
import server/scenarios { TestClient, kill, start }
import ../share/paths { steps_of }
import ./account { joined }
import ./beetles
import ./helpers {
  no_such_trial, path_for, refusal, started_even_trial, started_forked_trial, stopped,
  stopped_path_for, trial_with_key, volunteer_in, volunteer_named, whole,
}
import ./main { play }
import ./results
import ./stages
import ./trials
import ./volunteers

with scenarios

test "a volunteer has one path for each beetle, which they can withdraw until closing" {
  play(() => {
    ann = joined("ann")
    id = started_forked_trial(ann)
    bo = volunteer_in(ann, id, "bo")
    bo.send(path_for(id, 12, "1b 3a"))
    expect refusal(bo, path_for(id, 12, "1a 2b")) == "You've already sent a path for beetle 12."

    withdrawal = Server.attempts.withdraw(id, Seen.of(bo.send(Server.attempts.beetle(id, 12))))
    bo.send(withdrawal)
    bo.send(path_for(id, 12, "1a 2b?"))
    expect refusal(bo, withdrawal).contains("has changed")
    kill()
    start([])
    expect bo.send(Server.attempts.tray(id)).map(it => it.answer?.steps)
      == [none, steps_of("1a 2b?"), none, none]

    ann.send(Server.stages.close(id))
    seen = Seen.of(bo.send(Server.attempts.beetle(id, 12)))
    expect refusal(bo, Server.attempts.withdraw(id, seen)) == "This trial has closed."
    expect refusal(bo, path_for(id, 11, "1a 2a")) == "This trial has closed."
  })
}

test "only a volunteer can send a path, during testing, and it has to follow the key" {
  play(() => {
    ann = joined("ann")
    (id, draft) = (started_forked_trial(ann), trial_with_key(ann))
    (bo, cy) = (volunteer_in(ann, id, "bo"), volunteer_in(ann, draft, "cy"))
    expect refusal(ann, path_for(id, 11, "1a 2a"))
      == "You know the answers, so you can't take part."
    expect refusal(cy, path_for(id, 11, "1a 2a")) == no_such_trial
    expect refusal(cy, path_for(draft, 11, "1a 2a")) == "Testing hasn't started yet."
    expect refusal(bo, path_for(id, 99, "1a 2a")) == "There's no beetle 99 in this trial."
    for labels in ["", "2a", "1a", "1a 3a", "1a 2a 3a"] {
      expect refusal(bo, path_for(id, 11, labels))
        == "Those answers don't follow the key from question 1 to a species."
    }
  })
}

test "a stop has to have a reason, and be at the question that the steps lead to" {
  play(() => {
    ann = joined("ann")
    id = started_even_trial(ann)
    bo = volunteer_in(ann, id, "bo")
    for stop in [`{"question":2}`, `{"question":2,"reason":null}`, `{"question":2,"reason":""}`] {
      expect post_stop_after_1a(bo, id, stop) == 400
    }

    not_to = "Those answers don't follow the key from question 1 to"
    for labels in ["1a 2a", "1a 3a"] {
      for question in 0..=4 {
        expect refusal(bo, stopped_path_for(id, 1, labels, question, :both_fit))
          == "{not_to} question {question}."
      }
    }

    expect refusal(bo, stopped_path_for(id, 1, "1a", 3, :both_fit)) == "{not_to} question 3."
    for labels in ["1a", ""] {
      expect refusal(bo, path_for(id, 1, labels)) == "{not_to} a species."
    }

    expect ann.send(Server.trials.one(id)).attempt_count == 0
    bo.send(stopped_path_for(id, 1, "", 1, :both_fit))
    expect post_stop_after_1a(bo, id, `{"question":2,"reason":"missing_part"}`) == 200
    kill()
    start([])
    expect bo.send(Server.attempts.tray(id)).map(it => it.answer)
      == [stopped("", 1, :both_fit), stopped("1a", 2, :missing_part)]

    cy = volunteer_in(ann, id, "cy")
    ann.send(Server.stages.close(id))
    expect refusal(cy, stopped_path_for(id, 1, "1a", 2, :missing_part)) == "This trial has closed."
  })
}

// This is sent as JSON, for beetle 2, since an Answer can't hold a stop that has no reason.
fn post_stop_after_1a(volunteer: TestClient, id: Str, stop: Str) -> Int {
  answer = "\{\"steps\":[\{\"question\":1,\"side\":\"a\"}],\"stop\":{stop}}"
  body = "\{\"id\":\"{id}\",\"number\":2,\"answer\":{answer}}"
  volunteer.post("/_calls/attempts/submit", body).status()
}

test "a stopped path is the volunteer's one path for its beetle, until they withdraw it" {
  play(() => {
    ann = joined("ann")
    id = started_even_trial(ann)
    bo = volunteer_in(ann, id, "bo")
    bo.send(stopped_path_for(id, 1, "1a", 2, :missing_part, "No antennae."))
    expect ann.send(Server.trials.one(id)).attempt_count == 1
    expect refusal(ann, Server.beetles.remove(id, Seen.of(ann.send(Server.beetles.list(id))[0])))
      == "Beetle 1 has been identified, so it can't be removed."
    for second in [whole("1a 2a"), stopped("", 1, :both_fit)] {
      expect refusal(bo, Server.attempts.submit(id, 1, second))
        == "You've already sent a path for beetle 1."
    }

    bo.send(Server.attempts.withdraw(id, Seen.of(bo.send(Server.attempts.beetle(id, 1)))))
    bo.send(path_for(id, 1, "1a 2a"))
    expect bo.send(Server.attempts.beetle(id, 1)).answer == whole("1a 2a")
  })
}

test "an identified beetle stays, until its volunteer is removed along with their paths" {
  play(() => {
    ann = joined("ann")
    id = started_forked_trial(ann)
    bo = volunteer_in(ann, id, "bo")
    before_path = volunteer_named(ann, id, "bo")
    bo.send(path_for(id, 11, "1a 2a"))
    expect ann.send(Server.beetles.list(id)).map(it => it.attempt_count) == [1, 0, 0, 0]
    expect refusal(ann, Server.beetles.remove(id, Seen.of(ann.send(Server.beetles.list(id))[0])))
      == "Beetle 11 has been identified, so it can't be removed."

    expect refusal(ann, Server.volunteers.remove(id, Seen.of(before_path))).contains("has changed")
    with_path = volunteer_named(ann, id, "bo")
    ann.send(Server.volunteers.remove(id, Seen.of(with_path)))
    expect ann.send(Server.trials.one(id)).attempt_count == 0
    ann.send(Server.beetles.remove(id, Seen.of(ann.send(Server.beetles.list(id))[0])))
  })
}

test "when paths race the closing, just those that were accepted are kept" {
  set_time_limit(3m)
  play(() => {
    simulate(only: [], () => {
      ann = joined("ann")
      id = started_forked_trial(ann)
      people = ["bo", "cy", "di"].map(name => volunteer_in(ann, id, name))

      // Each volunteer sends two different paths for one beetle, while Ann closes. One of Bo's
      // stops.
      statuses = tasks.map_index(7, i => {
        if i == 6 { return ann.post_call(Server.stages.close(id)).status() }
        answer = match i {
          1 => stopped("1b", 3, :missing_part)
          else => whole(if i % 2 == 0 { "1a 2a" } else { "1b 3a" })
        }

        people[i / 2].post_call(Server.attempts.submit(id, 11, answer)).status()
      })

      for index, person in people {
        accepted = statuses[index * 2..index * 2 + 2].count(status => status == 200)
        expect person.send(Server.trials.one(id)).attempt_count == accepted
      }
    })
  })
}

test "when a path races its beetle's removal, just one of them is saved" {
  set_time_limit(3m)
  play(() => {
    ann = joined("ann")
    id = started_forked_trial(ann)
    bo = volunteer_in(ann, id, "bo")
    removal = Server.beetles.remove(id, Seen.of(ann.send(Server.beetles.list(id))[0]))
    answers = simulate(only: [], () => {
      tasks.map_index(2, i => if i == 0 {
        refusal(bo, path_for(id, 11, "1a 2a"))
      } else {
        refusal(ann, removal)
      })
    })

    was_sent = answers[0] == "allowed"
    expect if was_sent {
      answers[1].contains("has changed")
    } else {
      answers == ["There's no beetle 11 in this trial.", "allowed"]
    }

    ann.send(Server.stages.close(id))
    report = ann.send(Server.results.summary(id))
    expect (report.attempt_count, report.beetles.size) == if was_sent { (1, 4) } else { (0, 3) }
  })
}

test "a path is saved once, even if the server crashes or its disk fails" {
  set_time_limit(3m)
  play(() => {
    ann = joined("ann")
    id = started_forked_trial(ann)
    same_call = volunteer_in(ann, id, "bo").with_header("idempotency-key", "first-path")
    _ = simulate(() => same_call.post_call(path_for(id, 11, "1a 2a")))
    same_call.send(path_for(id, 11, "1a 2a"))
    expect ann.send(Server.trials.one(id)).attempt_count == 1
  })
}
