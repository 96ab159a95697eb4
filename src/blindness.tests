// The first tests play a scene twice, changing only a secret, and fail if any call then gives an
// outsider a different reply. That covers calls that are added later too.
import calls { Edit, Seen }
import server/scenarios { TestClient, anonymous, checkpoint }
import server/two_worlds
import ../share/keys { forked_key }
import ../share/question_fields { QuestionFields }
import ./account { joined, mailed_code, signed_in }
import ./attempts
import ./beetles
import ./figures { new_figure }
import ./helpers { path_for, refusal, trial_in_testing, trial_with_key, volunteer_in }
import ./key_edits
import ./loans
import ./main { play }
import ./reset
import ./results
import ./stages
import ./trials
import ./volunteers

with scenarios

// two_worlds can't make up a picture or a mailed code, so each outsider sends these in the scene.
// The password that they reset is a bystander's, Zed's. Resetting their own would sign them out,
// and all of their later replies would then agree, whatever the server leaked.
fn upload_and_reset(outsiders: [TestClient], id: Str) {
  for outsider in outsiders {
    _ = outsider.post_call(new_figure(id, 1, "Leg"))
    since = checkpoint()
    outsider.send(Server.reset.send_link("zed@example.com"))
    outsider.send(Server.reset.set_password(mailed_code("zed", since), "another-password"))
  }
}

test "before closing, nothing tells a volunteer or an admin a beetle's true species" {
  set_time_limit(5m)
  two_worlds.run(play, worlds => {
    ann = joined("ann")
    id = trial_in_testing(ann)
    (bo, _) = (volunteer_in(ann, id, "bo"), volunteer_in(ann, id, "zed"))
    outsiders = [copy bo, signed_in("admin"), anonymous()]
    _ = worlds.secretly_either(
      owner: ann,
      outsiders: outsiders,
      () => ann.post_call(Server.beetles.add(id, 20, "B")),
      () => ann.post_call(Server.beetles.add(id, 20, "C")),
    )

    // An edit says what it began from, so it could be used to guess.
    for outsider in outsiders {
      _ = outsider.post_call(Server.beetles.correct(id, 20, Edit.of("B", "A")))
      _ = outsider.post_call(Server.trials.delete(Seen.of(bo.send(Server.trials.one(id)))))
    }

    // This path is right in one world, and wrong in the other.
    bo.send(path_for(id, 20, "1a 2b"))
    bo.send(Server.attempts.withdraw(id, Seen.of(bo.send(Server.attempts.beetle(id, 20)))))
    bo.send(path_for(id, 20, "1b 3a"))
    upload_and_reset(outsiders, id)
  })
}

test "before closing, nothing tells a volunteer that another has sent a path" {
  set_time_limit(5m)
  two_worlds.run(play, worlds => {
    ann = joined("ann")
    id = trial_in_testing(ann)
    (bo, cy) = (volunteer_in(ann, id, "bo"), volunteer_in(ann, id, "cy"))
    _ = volunteer_in(ann, id, "zed")
    _ = worlds.secretly(owner: bo, outsiders: [copy cy], () => {
      bo.post_call(path_for(id, 12, "1a 2b", "It's shiny."))
    })

    cy.send(path_for(id, 12, "1b 3a"))
    upload_and_reset([cy], id)
  })
}

test "until she closes the trial, nothing tells the author which path was sent" {
  set_time_limit(5m)
  two_worlds.run(play, except: ["POST /_calls/stages/close"], scene: worlds => {
    ann = joined("ann")
    id = trial_in_testing(ann)
    (bo, _) = (volunteer_in(ann, id, "bo"), volunteer_in(ann, id, "zed"))
    _ = worlds.secretly_either(
      owner: bo,
      outsiders: [copy ann],
      () => bo.post_call(path_for(id, 12, "1a 2b", "It's shiny.")),
      () => bo.post_call(path_for(id, 12, "1b 3b? 4a")),
    )

    _ = ann.send(Server.beetles.correct(id, 12, Edit.of("B", "D")))
    ann.send(Server.loans.lend(id, [12], ann.send(Server.volunteers.roster(id)).volunteers[0].id))
    upload_and_reset([ann], id)
  })
}

test "a volunteer is refused everything that's the author's" {
  play(() => {
    ann = joined("ann")
    id = trial_with_key(ann)
    bo = volunteer_in(ann, id, "bo")
    ann.send(Server.beetles.add(id, 11, "A"))
    trial = bo.send(Server.trials.one(id))
    beetle = copy ann.send(Server.beetles.list(id))[0]
    himself = copy ann.send(Server.volunteers.roster(id)).volunteers[0]
    (key, blank) = (Seen.of(forked_key()), QuestionFields {})
    answers = [
      refusal(bo, Server.trials.describe(id, Edit.of(trial.details, trial.details))),
      refusal(bo, Server.trials.delete(Seen.of(trial))),
      refusal(bo, Server.key_edits.set_text(id, Edit.of("", ""))),
      refusal(bo, Server.key_edits.add_question(id, 5, blank)),
      refusal(bo, Server.key_edits.update_question(id, 1, Edit.of(blank, blank))),
      refusal(bo, Server.key_edits.insert_question(id, key, 1)),
      refusal(bo, Server.key_edits.remove_question(id, key, 1)),
      refusal(bo, Server.beetles.list(id)),
      refusal(bo, Server.beetles.add(id, 12, "B")),
      refusal(bo, Server.beetles.correct(id, 11, Edit.of("A", "B"))),
      refusal(bo, Server.beetles.remove(id, Seen.of(beetle))),
      refusal(bo, Server.loans.lend(id, [11], himself.id)),
      refusal(bo, Server.loans.take_back(id, [11])),
      refusal(bo, Server.volunteers.roster(id)),
      refusal(bo, Server.volunteers.replace_link(id)),
      refusal(bo, Server.volunteers.remove(id, Seen.of(himself))),
      refusal(bo, Server.stages.obstacles(id)),
      refusal(bo, Server.stages.start_testing(id, key)),
      refusal(bo, Server.stages.close(id)),
      refusal(bo, Server.trials.revise(id)),
      refusal(bo, Server.results.spreadsheet(id)),
    ]

    for answer in answers { expect answer == "Only the key's author can do that." }
    expect refusal(bo, Server.key_edits.current(id)) == "You'll see the key once testing starts."
    expect refusal(bo, Server.attempts.tray(id)) == "Testing hasn't started yet."
  })
}
