// The first tests play a scene twice, changing only a secret, and fail if any call then gives an
// outsider a different reply. That covers calls that are added later too.
import calls { Edit, Seen }
import server/scenarios { Reply, TestClient, anonymous, checkpoint }
import server/two_worlds
import ../share/keys { Species, forked_key }
import ../share/question_fields { QuestionFields }
import ./account { joined, mailed_code, signed_in }
import ./attempts
import ./beetles
import ./figures { new_figure }
import ./helpers {
  join_by_link, leaving, path_for, question_id, refusal, start_testing_now, started_forked_trial,
  stopped_path_for, trial_with_key, volunteer_in, volunteer_named,
}
import ./key_edits
import ./loans
import ./main { play }
import ./reset
import ./results
import ./stages
import ./trials { Details, Summary }
import ./volunteers

with scenarios

// ## What every scene shares

// Returns Ann, her volunteer Bo and her trial's id. It has `forked_key`, and unless it's a draft,
// it's a `started_forked_trial`. Zed is a bystander, whom only `pry` needs.
fn set_up(is_draft: Bool = false) -> (TestClient, TestClient, Text) {
  ann = joined("ann")
  id = if is_draft { trial_with_key(ann) } else { started_forked_trial(ann) }
  (bo, _) = (volunteer_in(ann, id, "bo"), volunteer_in(ann, id, "zed"))
  (ann, bo, id)
}

// After a scene, two_worlds has the outsiders try each route, with arguments that it makes up. It
// can't always make up these calls, and would then report them as not tested, so each scene ends
// with them. Nothing here reads their replies, since it's two_worlds that compares those.
fn pry(outsiders: [TestClient], id: Str, beetle: Int = 11, guess: Species = "A") {
  // An edit says what it began from, so its refusal could confirm a guess at a species.
  other: Species = if guess == "A" { "B" } else { "A" }
  correction = Server.beetles.correct(id, beetle, Edit.of(guess, other))

  // A deletion names its trial by a whole summary, whose parts have to agree with the saved ones.
  deletion = Server.trials.delete(Seen.of(summary_for(outsiders[0], id)))

  for outsider in outsiders {
    _ = outsider.post_call(correction)
    _ = outsider.post_call(deletion)

    // An upload needs a real picture.
    _ = outsider.post_call(new_figure(id, 1, "Leg"))

    // A reset needs a mailed code. The password is Zed's, since resetting their own would sign them
    // out, and all of their later replies would then agree, whatever the server leaked.
    since = checkpoint()
    outsider.send(Server.reset.send_link("zed@example.com"))
    outsider.send(Server.reset.set_password(mailed_code("zed", since), "another-password"))
  }
}

// A stranger isn't sent a summary, and so makes one up.
fn summary_for(outsider: TestClient, id: Str) -> Summary {
  outsider.send(Server.trials.one(id)) catch _ {
    Summary {
      id,
      details: Details { title: "Ladybirds" },
      author: "ann",
      is_author: false,
      stage: :testing,
      beetle_count: 4,
      volunteer_count: 2,
      attempt_count: 0,
    }
  }
}

// Closing is meant to tell the author everything.
const closing: List<Text> = ["POST /_calls/stages/close"]

// ## The true species

test "before closing, nothing tells a volunteer or an admin a beetle's true species" {
  set_time_limit(5m)
  two_worlds.run(play, worlds => {
    (ann, bo, id) = set_up()
    outsiders = [copy bo, signed_in("admin"), anonymous()]
    _ = worlds.secretly_either(
      owner: ann,
      outsiders: outsiders,
      () => ann.post_call(Server.beetles.add(id, 20, "B")),
      () => ann.post_call(Server.beetles.add(id, 20, "C")),
    )

    // This path is right in one world, and wrong in the other.
    bo.send(path_for(id, 20, "1a 2b"))
    bo.send(Server.attempts.withdraw(id, Seen.of(bo.send(Server.attempts.beetle(id, 20)))))
    bo.send(path_for(id, 20, "1b 3a"))
    pry(outsiders, id, beetle: 20, guess: "B")
  })
}

test "before closing, nothing tells a volunteer whether they stopped on track" {
  set_time_limit(5m)
  two_worlds.run(play, worlds => {
    (ann, bo, id) = set_up()
    _ = worlds.secretly_either(
      owner: ann,
      outsiders: [copy bo],
      () => ann.post_call(Server.beetles.add(id, 20, "B")),
      () => ann.post_call(Server.beetles.add(id, 20, "C")),
    )

    // This path is stuck in one world, and astray in the other.
    bo.send(stopped_path_for(id, 20, "1a", 2, :neither_fits))
    _ = bo.send(Server.attempts.beetle(id, 20))
    pry([bo], id, beetle: 20, guess: "B")
  })
}

test "nothing tells a volunteer what the author called a figure's file" {
  set_time_limit(5m)
  two_worlds.run(play, worlds => {
    (ann, bo, id) = set_up(is_draft: true)
    _ = worlds.secretly_either(
      owner: ann,
      outsiders: [copy bo],
      () => add_photographed_beetle(ann, id, "A"),
      () => add_photographed_beetle(ann, id, "B"),
    )

    start_testing_now(ann, id)
    expect bo.get("/figures/{id}/1").status() == 200
    pry([bo], id, beetle: 11, guess: "A")
  })
}

fn add_photographed_beetle(author: TestClient, id: Str, species: Species) -> Reply {
  author.send(new_figure(id, 1, "Leg", file_name: "11-is-{species}.gif"))
  author.post_call(Server.beetles.add(id, 11, species))
}

// ## The paths

test "before closing, nothing tells a volunteer that another has sent a path" {
  set_time_limit(5m)
  two_worlds.run(play, worlds => {
    (ann, bo, id) = set_up()
    cy = volunteer_in(ann, id, "cy")
    _ = worlds.secretly(owner: bo, outsiders: [copy cy], () => {
      bo.post_call(path_for(id, 12, "1a 2b", "It's shiny."))
    })

    cy.send(path_for(id, 12, "1b 3a"))
    pry([cy], id)
  })
}

test "until she closes the trial, nothing tells the author which path was sent" {
  set_time_limit(5m)
  two_worlds.run(play, except: closing, scene: worlds => {
    (ann, bo, id) = set_up()
    _ = worlds.secretly_either(
      owner: bo,
      outsiders: [copy ann],
      () => bo.post_call(path_for(id, 12, "1a 2b", "It's shiny.")),
      () => bo.post_call(path_for(id, 12, "1b 3b? 4a")),
    )

    // This changes which of the two paths is right.
    _ = ann.send(Server.beetles.correct(id, 12, Edit.of("B", "D")))
    ann.send(Server.loans.lend(id, [12], volunteer_named(ann, id, "bo").id))
    pry([ann], id)
  })
}

test "before closing, nothing tells the author or another volunteer that a path stopped" {
  set_time_limit(5m)
  two_worlds.run(play, except: closing, scene: worlds => {
    (ann, bo, id) = set_up()
    cy = volunteer_in(ann, id, "cy")
    outsiders = [copy ann, copy cy]
    _ = worlds.secretly_either(
      owner: bo,
      outsiders: outsiders,
      () => bo.post_call(stopped_path_for(id, 11, "1a", 2, :missing_part, "No antennae.")),
      () => bo.post_call(path_for(id, 11, "1a 2a")),
    )

    // She's refused beetle 11 in both worlds, and may remove 12.
    for beetle in ann.send(Server.beetles.list(id))[..2] {
      _ = ann.post_call(Server.beetles.remove(id, Seen.of(beetle)))
    }

    // This puts the stop off track.
    _ = ann.send(Server.beetles.correct(id, 11, Edit.of("A", "D")))

    // Cy comes back, so as to be a volunteer for the calls that follow.
    for outsider in outsiders { _ = outsider.post_call(leaving(id, 0)) }
    join_by_link(ann, id, cy)
    pry(outsiders, id)
  })
}

test "after closing, nothing tells a volunteer whose path is whose" {
  set_time_limit(5m)
  two_worlds.run(play, worlds => {
    (ann, bo, id) = set_up()
    (cy, di) = (volunteer_in(ann, id, "cy"), volunteer_in(ann, id, "di"))
    ann.send(Server.beetles.add(id, 15, "A"))
    cy.send(path_for(id, 14, "1a 2b"))
    _ = worlds.secretly_either(
      owner: ann,
      outsiders: [copy cy],
      () => send_two_sets_of_paths(id, bo, di),
      () => send_two_sets_of_paths(id, di, bo),
    )

    ann.send(Server.stages.close(id))
    for number in 11..=15 { _ = cy.send(Server.results.marked(id, :of_beetle(number))) }
    for number in 1..=4 { _ = cy.send(Server.results.marked(id, :troubled_by(number))) }
    pry([cy], id, beetle: 12, guess: "B")
  })
}

// If the order of any list came from who sent what, swapping these two people would change it.
// Their paths differ by just a note for beetle 11, by just a doubt for 12, and by just the reason
// for stopping for 15. Two of their confusions tie. The path for 14 is the same as Cy's, who joined
// between them.
fn send_two_sets_of_paths(id: Str, one: TestClient, other: TestClient) -> Reply {
  one.send(path_for(id, 11, "1a 2b", "It's worn."))
  other.send(path_for(id, 11, "1a 2b", "It's shiny."))
  one.send(path_for(id, 12, "1b 3a"))
  other.send(path_for(id, 12, "1b? 3a"))
  one.send(path_for(id, 13, "1b 3b 4b"))
  one.send(stopped_path_for(id, 15, "1a", 2, :missing_part))
  other.send(stopped_path_for(id, 15, "1a", 2, :both_fit))
  other.post_call(path_for(id, 14, "1a 2b"))
}

// ## A whole trial

test "closing a trial of his own tells a volunteer nothing about one that's still in testing" {
  set_time_limit(5m)
  two_worlds.run(play, worlds => {
    // The two trials have the same key, the same beetle numbers and a volunteer in common.
    (ann, bo, hers) = set_up()
    his = started_forked_trial(bo)
    cy = volunteer_in(ann, hers, "cy")
    join_by_link(bo, his, cy)
    cy.send(path_for(his, 12, "1a 2a"))
    _ = worlds.secretly(owner: ann, outsiders: [copy bo], () => {
      _ = ann.send(Server.beetles.correct(hers, 12, Edit.of("B", "D")))
      cy.post_call(path_for(hers, 12, "1b 3a", "It's shiny."))
    })

    bo.send(Server.stages.close(his))
    _ = bo.send(Server.results.marked(his, :of_beetle(12)))
    pry([bo], hers, beetle: 12, guess: "B")
  })
}

test "nothing tells a stranger or an admin that a trial exists" {
  set_time_limit(5m)
  two_worlds.run(play, worlds => {
    // The secret has to be Ann's second trial. If a key's first appearance is inside the secret,
    // even in a call that changes nothing, two_worlds loses step, and the worlds' random session
    // tokens differ.
    (ann, bo, _) = set_up()
    outsiders = [joined("mal"), signed_in("admin")]
    created = worlds.secretly(owner: bo, outsiders: outsiders, () => {
      id = trial_with_key(ann)
      ann.send(new_figure(id, 1, "Leg"))
      ann.send(Server.beetles.add(id, 11, "A"))
      start_testing_now(ann, id)
      join_by_link(ann, id, bo)
      bo.send(path_for(id, 11, "1a 2a"))
      ann.send(Server.stages.close(id))

      // The outsiders try every id that the scene or the owner has seen, and a working link is
      // meant to show its trial. So the link is replaced, and the owner is Bo, who can't see the
      // new one.
      ann.send(Server.volunteers.replace_link(id))
      ann.post_call(Server.trials.one(id))
    })

    hidden_id = created.text_at("id")
    for outsider in outsiders {
      _ = outsider.post_call(leaving(hidden_id, 0, is_for_good: true))
    }

    pry(outsiders, hidden_id)
  })
}

test "nothing tells someone who has left what became of the trial, though they hold a beetle" {
  set_time_limit(5m)
  two_worlds.run(play, worlds => {
    (ann, bo, id) = set_up()
    cy = volunteer_in(ann, id, "cy")
    ann.send(Server.loans.lend(id, [11], volunteer_named(ann, id, "bo").id))
    bo.send(path_for(id, 11, "1a 2a"))
    bo.send(leaving(id, 1))

    // A working link is meant to show its trial, so it's replaced, and the owner is Cy.
    ann.send(Server.volunteers.replace_link(id))
    _ = worlds.secretly(owner: cy, outsiders: [copy bo], () => {
      cy.send(path_for(id, 11, "1a 2b"))
      ann.send(Server.loans.take_back(id, [11]))
      ann.post_call(Server.stages.close(id))
    })

    pry([bo], id)
  })
}

// ## Refusals

test "a volunteer is refused everything that's the author's" {
  play(() => {
    ann = joined("ann")
    id = trial_with_key(ann)
    bo = volunteer_in(ann, id, "bo")
    ann.send(Server.beetles.add(id, 11, "A"))
    trial = bo.send(Server.trials.one(id))
    beetle = copy ann.send(Server.beetles.list(id))[0]
    himself = volunteer_named(ann, id, "bo")
    (key, blank) = (Seen.of(forked_key()), QuestionFields {})
    answers = [
      refusal(bo, Server.trials.describe(id, Edit.of(trial.details, trial.details))),
      refusal(bo, Server.trials.delete(Seen.of(trial))),
      refusal(bo, Server.key_edits.set_text(id, Edit.of("", ""))),
      refusal(bo, Server.key_edits.add_question(id, 5, blank)),
      refusal(
        bo,
        Server.key_edits.update_question(id, question_id(ann, id, 1), Edit.of(blank, blank)),
      ),
      refusal(bo, Server.key_edits.insert_question(id, key, 1)),
      refusal(bo, Server.key_edits.remove_question(id, key, 1)),
      refusal(bo, Server.beetles.list(id)),
      refusal(bo, Server.beetles.add(id, 12, "B")),
      refusal(bo, Server.beetles.correct(id, 11, Edit.of("A", "B"))),
      refusal(bo, Server.beetles.remove(id, Seen.of(beetle))),
      refusal(bo, Server.loans.lend(id, [11], himself.id)),
      refusal(bo, Server.loans.take_back(id, [11])),
      refusal(bo, Server.volunteers.roster(id)),
      refusal(bo, Server.volunteers.replace_link(id)),
      refusal(bo, Server.volunteers.remove(id, Seen.of(himself))),
      refusal(bo, Server.stages.obstacles(id)),
      refusal(bo, Server.stages.start_testing(id, key)),
      refusal(bo, Server.stages.close(id)),
      refusal(bo, Server.trials.revise(id)),
      refusal(bo, Server.results.spreadsheet(id)),
    ]

    for answer in answers { expect answer == "Only the key's author can do that." }
    expect refusal(bo, Server.key_edits.current(id)) == "You'll see the key once testing starts."
    expect refusal(bo, Server.key_edits.with_ids(id)) == "You'll see the key once testing starts."
    expect refusal(bo, Server.attempts.tray(id)) == "Testing hasn't started yet."
  })
}
