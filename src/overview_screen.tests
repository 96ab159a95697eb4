import test_tabs { css }
import server/scenarios { becomes_true }
import ./beetles
import ./helpers { path_for, tested_trial, volunteer_in }
import ./loans
import ./main { play }
import ./volunteers

with scenarios, test_tabs

test "the author follows the testing as paths come in" {
  play(() => {
    trial = tested_trial()
    (id, ann) = (trial.id, trial.ann)
    _ = volunteer_in(ann, id, "ed")
    for number in [15, 16] { ann.send(Server.beetles.add(id, number, "A")) }
    ann.send(Server.loans.lend(id, [16], ann.send(Server.volunteers.roster(id)).volunteers[3].id))
    tab = ann.open_tab("/trials/{id}")
    expect tab.texts(css(".stats dd")) == ["10", "4 of 6", "3 of 4"]
    expect tab.texts(css(".waiting")) == ["Nobody has identified No. 15, No. 16 (with ed)."]

    trial.bo.send(path_for(id, 15, "1a 2a"))
    expect becomes_true(15s, () => tab.texts(css(".stats dd")) == ["11", "5 of 6", "3 of 4"])
    tab.click("Volunteers")
    expect tab.texts(css("td:nth-child(3)")) == ["5", "4", "2", "0"]
    tab.click("Beetles")
    expect tab.texts(css("td:nth-child(5)")) == ["2", "3", "2", "3", "1", "0"]
    expect tab.is_disabled("Remove beetle 15") and tab.is_enabled("Remove beetle 16")
  })
}

test "the first screen counts all the paths for the author, and their own for a volunteer" {
  play(() => {
    trial = tested_trial()
    trial.ann.send(Server.beetles.add(trial.id, 15, "A"))
    expect trial.ann.open_tab("/").texts(css(".trial-card p"))
      == ["5 beetles · 3 volunteers · 10 paths"]
    expect trial.bo.open_tab("/").texts(css(".trial-card p"))
      == ["By ann · You've identified 4 of 5"]
  })
}
