import test_tabs { css, open_tab }
import server/scenarios { anonymous, kill, start, wait }
import ./account { join_by_form, joined, signed_in }
import ./helpers { new_trial, no_such_trial, refusal, started_forked_trial }
import ./main { play }
import ./stages

with scenarios

test "a newcomer starts a trial, which nobody else is shown" with test_tabs {
  play(() => {
    tab = open_tab("/")
    join_by_form(tab, "ann")
    tab.click("New trial")
    tab.type("Title", " ")
    tab.click("Create trial")
    expect tab.is_visible("Enter a title of up to 120 characters.")
    tab.type("Title", "Ladybirds")
    tab.click("Create trial")
    tab.visit("/")
    expect tab.texts(css(".trial-card h3")) == ["Ladybirds"]
    expect joined("bo").send(Server.trials.mine()).is_empty()
    expect anonymous().send(Server.trials.mine()) fails e and e.kind is :signed_out
  })
}

test "a trial is created once, even if it's sent again after the server is killed" {
  play(() => {
    ann = joined("ann")
    same_call = ann.with_header("idempotency-key", "k1")
    id = same_call.send(Server.trials.create(Details { title: "Ladybirds" }))
    kill()
    start([])
    expect same_call.send(Server.trials.create(Details { title: "Ladybirds" })) == id
    expect ann.send(Server.trials.mine()).size == 1
  })
}

test "an author writes instructions, and later deletes her draft" with test_tabs {
  play(() => {
    ann = joined("ann")
    tab = ann.open_tab("/trials/{new_trial(ann)}")
    tab.click("Edit title and instructions")
    tab.type("Title", "British ladybirds")
    tab.type("Instructions", "Use a hand lens.")
    tab.click("Save")
    expect tab.texts(css("h1")) == ["British ladybirds"] and tab.is_visible("Use a hand lens.")

    tab.click("Delete this draft")
    tab.click("Delete")
    expect tab.address() == "/" and ann.send(Server.trials.mine()).is_empty()
  })
}

test "a stranger, or even an admin, can't tell a trial from one that doesn't exist" {
  play(() => {
    ann = joined("ann")
    trial = ann.send(Server.trials.one(new_trial(ann)))
    change = Edit.of(trial.details, Details { title: "Mine now" })
    for stranger in [joined("mal"), signed_in("admin")] {
      expect refusal(stranger, Server.trials.one("no-such-id")) == no_such_trial
      expect refusal(stranger, Server.trials.one(trial.id)) == no_such_trial
      expect refusal(stranger, Server.trials.describe(trial.id, change)) == no_such_trial
      expect refusal(stranger, Server.trials.delete(Seen.of(trial))) == no_such_trial
    }
  })
}

test "one account can't go on copying a key until the server is full" {
  play(() => {
    mal = joined("mal")
    id = started_forked_trial(mal)
    mal.send(Server.stages.close(id))
    for _ in 0..30 { _ = mal.post_call(Server.trials.revise(id)) }
    expect mal.send(Server.trials.mine()).size == 20
  })
}

test "the limit on new trials is each account's own, lasts a day, and outlasts a restart" {
  play(() => {
    (ann, bo) = (joined("ann"), joined("bo"))
    create = Server.trials.create(Details { title: "Ladybirds" })
    too_many = "You can start up to 20 trials a day. Try again tomorrow, or delete a new draft."
    for _ in 0..20 { _ = ann.send(create) }
    expect refusal(ann, create) == too_many and refusal(bo, create) == "allowed"
    ann.send(Server.trials.delete(Seen.of(ann.send(Server.trials.mine())[0])))
    expect refusal(ann, create) == "allowed"

    kill()
    start([])
    wait(23h)
    expect refusal(ann, create) == too_many
    wait(1h)
    for _ in 0..20 { _ = ann.send(create) }
    expect ann.send(Server.trials.mine()).size == 40
  })
}
