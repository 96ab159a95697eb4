import calls { Seen }
import test_tabs { css, in_row }
import server/scenarios
import ./account { joined }
import ./attempts
import ./beetles
import ./helpers { refusal, started_forked_trial, volunteer_in, volunteer_named }
import ./main { play }
import ./stages

with scenarios

test "an author lends some beetles, and takes one back after closing" with test_tabs {
  play(() => {
    ann = joined("ann")
    id = started_forked_trial(ann)
    (bo, cy) = (volunteer_in(ann, id, "bo"), volunteer_in(ann, id, "cy"))
    tab = ann.open_tab("/trials/{id}/beetles")
    for number in ["12", "14"] { tab.click(in_row(number, css("input[type=checkbox]"))) }
    tab.type("Lend to", "cy")
    tab.click("Lend")
    expect tab.texts(css("td .holder")) == ["—", "cy", "—", "cy"]
    expect cy.send(Server.attempts.tray(id)).map(it => it.is_lent_to_me)
      == [false, true, false, true]
    expect not bo.send(Server.attempts.tray(id)).any(it => it.is_lent_to_me)

    ann.send(Server.stages.close(id))
    tab.click(in_row("12", css("input[type=checkbox]")))
    tab.click("Mark as returned")
    expect tab.texts(css("td .holder")) == ["—", "—", "—", "cy"]
  })
}

test "a loan needs a real beetle and a volunteer, and goes when the beetle does" {
  play(() => {
    ann = joined("ann")
    id = started_forked_trial(ann)
    _ = volunteer_in(ann, id, "bo")
    bo_id = volunteer_named(ann, id, "bo").id
    expect refusal(ann, Server.loans.lend(id, [11], "nobody"))
      == "They aren't one of this trial's volunteers."
    expect refusal(ann, Server.loans.lend(id, [12, 99], bo_id))
      == "There's no beetle 99 in this trial."

    ann.send(Server.loans.lend(id, [11], bo_id))
    ann.send(Server.beetles.remove(id, Seen.of(ann.send(Server.beetles.list(id))[0])))
    ann.send(Server.beetles.add(id, 11, "D"))
    expect ann.send(Server.beetles.list(id)).all(beetle => beetle.holder is none)
  })
}
