import tasks
import test_tabs { css, open_tab }
import server/scenarios { becomes_true, kill, start }
import ./account { join_by_form, joined }
import ./attempts
import ./helpers {
  forked_trial_with_ten_paths, invitation_code, join_by_link, leaving, new_trial, no_such_trial,
  path_for, refusal, started_even_trial, volunteer_in, volunteer_names, whole,
}
import ./main { play }
import ./results
import ./stages
import ./trials

with scenarios

test "a newcomer follows the link that the author copied, and joins" with test_tabs {
  play(() => {
    ann = joined("ann")
    id = new_trial(ann)
    desk = ann.open_tab("/trials/{id}/volunteers")
    expect desk.is_visible("Nobody has joined yet.")
    desk.click("Copy link")
    link = desk.copied() else panic("nothing was copied")
    path = link.strip_prefix("https://page.test") else panic("the link lacks the site's address")

    phone = open_tab(path, browser: "phone")
    join_by_form(phone, "bo")
    expect phone.is_visible("ann invites you to test a key")
    phone.click("Join as a volunteer")
    expect phone.address() == "/trials/{id}" and phone.texts(css(".sections a")) == ["Overview"]
    expect becomes_true(15s, () => desk.texts(css("td b")) == ["bo"])

    desk.click("Remove bo")
    desk.click("Remove")
    expect becomes_true(15s, () => phone.is_visible(no_such_trial))
  })
}

test "a replaced link stops working, but those who joined by it stay" with test_tabs {
  play(() => {
    ann = joined("ann")
    id = new_trial(ann)
    (bo, old_code) = (volunteer_in(ann, id, "bo"), invitation_code(ann, id))
    tab = ann.open_tab("/trials/{id}/volunteers")
    tab.click("Replace link")
    tab.click("Replace")
    expect refusal(joined("cy"), Server.volunteers.join(old_code))
      == "That invitation link doesn't work. Ask the key's author for a new one."
    expect bo.send(Server.trials.mine()).map(trial => trial.id) == [id]
  })
}

test "joining twice is harmless, and an author can't join her own trial" {
  play(() => {
    (ann, bo) = (joined("ann"), joined("bo"))
    id = new_trial(ann)
    code = invitation_code(ann, id)
    expect bo.send(Server.volunteers.invitation(code)).trial_id is none
    for _ in 0..2 { expect bo.send(Server.volunteers.join(code)) == id }
    expect refusal(ann, Server.volunteers.join(code))
      == "You know the answers, so you can't be a volunteer."
    expect volunteer_names(ann, id) == ["bo"]
  })
}

test "a volunteer leaves just one trial, and can't come back by a link that was replaced" {
  play(() => {
    ann = joined("ann")
    (first, second) = (started_even_trial(ann), started_even_trial(ann))
    bo = volunteer_in(ann, first, "bo")
    old_code = invitation_code(ann, first)
    join_by_link(ann, second, bo)
    for id in [first, second] { bo.send(path_for(id, 1, "1a 2a")) }

    bo.send(leaving(first, 1))
    kill()
    start([])
    expect ann.send(Server.trials.mine()).map(it => (it.id, it.volunteer_count, it.attempt_count))
      == [(second, 1, 1), (first, 0, 0)]
    expect bo.send(Server.trials.mine()).map(trial => trial.id) == [second]
    expect bo.send(Server.attempts.beetle(second, 1)).answer == whole("1a 2a")

    ann.send(Server.volunteers.replace_link(first))
    expect refusal(bo, Server.volunteers.join(old_code))
      == "That invitation link doesn't work. Ask the key's author for a new one."
  })
}

test "the author can't leave, and a stranger or someone who has left is told of no such trial" {
  play(() => {
    (ann, mal) = (joined("ann"), joined("mal"))
    id = started_even_trial(ann)
    (bo, cy) = (volunteer_in(ann, id, "bo"), volunteer_in(ann, id, "cy"))
    for person in [copy bo, cy] { person.send(path_for(id, 1, "1a 2a")) }
    bo.send(leaving(id, 1))

    before = ann.send(Server.trials.one(id))
    for path_count in [0, 1] {
      expect refusal(ann, leaving(id, path_count)) == "You can't leave your own trial."
      for person in [copy mal, copy bo] {
        unknown = person.post_call(leaving("no-such-id", path_count))
        reply = person.post_call(leaving(id, path_count))
        expect (reply.status(), reply.body) == (unknown.status(), unknown.body)
        expect refusal(person, leaving(id, path_count)) == no_such_trial
      }
    }

    expect ann.send(Server.trials.one(id)) == before and volunteer_names(ann, id) == ["cy"]
  })
}

test "a volunteer only leaves with the number of paths that they were told of" {
  play(() => {
    trial = forked_trial_with_ten_paths()
    for path_count in [-1, 0, 3, 5, 10] {
      expect refusal(trial.bo, leaving(trial.id, path_count)).contains("has changed")
    }

    expect trial.ann.send(Server.trials.one(trial.id)).attempt_count == 10
    trial.bo.send(leaving(trial.id, 4))
    listed = trial.ann.send(Server.volunteers.roster(trial.id)).volunteers
    expect listed.map(it => "{it.name} {it.attempt_count}") == ["cy 4", "di 2"]
  })
}

test "after closing, only a volunteer who has no paths can leave, so the results don't change" {
  play(() => {
    trial = forked_trial_with_ten_paths()
    (id, ann) = (trial.id, trial.ann)
    ed = volunteer_in(ann, id, "ed")
    code = invitation_code(ann, id)
    ann.send(Server.stages.close(id))
    (report, sheet) =
      (ann.send(Server.results.summary(id)), ann.send(Server.results.spreadsheet(id)))

    for path_count in [0, 4] {
      for is_for_good in [false, true] {
        expect refusal(trial.bo, leaving(id, path_count, is_for_good))
          == "This trial has closed, and its results include your paths, so you can't leave it."
      }

      expect refusal(ed, leaving(id, path_count)).contains("has closed since you were asked")
    }

    ed.send(leaving(id, 0, is_for_good: true))
    expect volunteer_names(ann, id) == ["bo", "cy", "di"]
    expect ann.send(Server.results.summary(id)) == report
    expect ann.send(Server.results.spreadsheet(id)) == sheet
    expect refusal(ed, Server.results.summary(id)) == no_such_trial
    expect refusal(ed, Server.volunteers.join(code)) == "This trial has closed."
  })
}

test "when leaving races a new path and the closing, no accepted path is lost" {
  set_time_limit(3m)
  play(() => {
    ann = joined("ann")
    id = started_even_trial(ann)
    (bo, cy) = (volunteer_in(ann, id, "bo"), volunteer_in(ann, id, "cy"))
    for person in [copy bo, copy cy] { person.send(path_for(id, 1, "1a 2a")) }
    allowed = simulate(only: [], () => {
      answers = tasks.map_index(4, i => match i {
        0 => refusal(bo, leaving(id, 1))
        1 => refusal(bo, path_for(id, 2, "1b 3a"))
        2 => refusal(cy, leaving(id, 1))
        else => refusal(ann, Server.stages.close(id))
      })

      answers.map(answer => answer == "allowed")
    })

    (bo_left, bo_sent, cy_left) = (allowed[0], allowed[1], allowed[2])
    expect allowed[3] and not (bo_left and bo_sent)
    var staying = List<(Text, Int)>()
    if not bo_left {
      staying.push(("bo", if bo_sent { 2 } else { 1 }))
    }

    if not cy_left { staying.push(("cy", 1)) }
    expect ann.send(Server.volunteers.roster(id)).volunteers.map(it => (it.name, it.attempt_count))
      == staying
    expect ann.send(Server.results.summary(id)).attempt_count == staying.sum(it => it.1)
  })
}

test "a request to leave that's repeated doesn't take out someone who has come back" {
  play(() => {
    ann = joined("ann")
    id = new_trial(ann)
    bo = volunteer_in(ann, id, "bo")
    same_call = bo.with_header("idempotency-key", "leaving")
    same_call.send(leaving(id, 0))
    join_by_link(ann, id, bo)
    same_call.send(leaving(id, 0))
    expect volunteer_names(ann, id) == ["bo"]
  })
}
