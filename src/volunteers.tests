import test_tabs { css, open_tab }
import server/scenarios { becomes_true }
import ./account { join_by_form, joined }
import ./helpers { new_trial, no_such_trial, refusal, volunteer_in }
import ./main { play }
import ./trials

with scenarios

test "a newcomer follows the link that the author copied, and joins" with test_tabs {
  play(() => {
    ann = joined("ann")
    id = new_trial(ann)
    desk = ann.open_tab("/trials/{id}/volunteers")
    expect desk.is_visible("Nobody has joined yet.")
    desk.click("Copy link")
    link = desk.copied() else panic("nothing was copied")
    path = link.strip_prefix("https://page.test") else panic("the link lacks the site's address")

    phone = open_tab(path, browser: "phone")
    join_by_form(phone, "bo")
    expect phone.is_visible("ann invites you to test a key")
    phone.click("Join as a volunteer")
    expect phone.address() == "/trials/{id}" and phone.texts(css(".sections a")) == ["Overview"]
    expect becomes_true(15s, () => desk.texts(css("td b")) == ["bo"])

    desk.click("Remove bo")
    desk.click("Remove")
    expect becomes_true(15s, () => phone.is_visible(no_such_trial))
  })
}

test "a replaced link stops working, but those who joined by it stay" with test_tabs {
  play(() => {
    ann = joined("ann")
    id = new_trial(ann)
    (bo, old_code) =
      (volunteer_in(ann, id, "bo"), ann.send(Server.volunteers.roster(id)).invitation_code)
    tab = ann.open_tab("/trials/{id}/volunteers")
    tab.click("Replace link")
    tab.click("Replace")
    expect refusal(joined("cy"), Server.volunteers.join(old_code))
      == "That invitation link doesn't work. Ask the key's author for a new one."
    expect bo.send(Server.trials.mine()).map(trial => trial.id) == [id]
  })
}

test "joining twice is harmless, and an author can't join her own trial" {
  play(() => {
    (ann, bo) = (joined("ann"), joined("bo"))
    id = new_trial(ann)
    code = ann.send(Server.volunteers.roster(id)).invitation_code
    expect bo.send(Server.volunteers.invitation(code)).trial_id is none
    for _ in 0..2 { expect bo.send(Server.volunteers.join(code)) == id }
    expect refusal(ann, Server.volunteers.join(code))
      == "You know the answers, so you can't be a volunteer."
    expect ann.send(Server.volunteers.roster(id)).volunteers.map(it => it.name) == ["bo"]
  })
}
