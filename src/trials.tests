import test_tabs { css, open_tab }
import server/scenarios { anonymous, kill, start }
import ./account { join_by_form, joined }
import ./main { play }

with scenarios

test "a newcomer starts a trial, which nobody else is shown" with test_tabs {
  play(() => {
    tab = open_tab("/")
    join_by_form(tab, "ann")
    tab.click("New trial")
    tab.type("Title", " ")
    tab.click("Create trial")
    expect tab.is_visible("Enter a title of up to 120 characters.")
    tab.type("Title", "Ladybirds")
    tab.click("Create trial")
    tab.visit("/")
    expect tab.texts(css(".trial-card h3")) == ["Ladybirds"]
    expect joined("bo").send(Server.trials.mine()).is_empty()
    expect anonymous().send(Server.trials.mine()) fails e and e.kind is :signed_out
  })
}

test "a trial is created once, even if it's sent again after the server is killed" {
  play(() => {
    ann = joined("ann")
    same_call = ann.with_header("idempotency-key", "k1")
    id = same_call.send(Server.trials.create(Details { title: "Ladybirds" }))
    kill()
    start([])
    expect same_call.send(Server.trials.create(Details { title: "Ladybirds" })) == id
    expect ann.send(Server.trials.mine()).size == 1
  })
}
