import test_tabs { css }
import server/scenarios { becomes_true }
import ./beetles
import ./helpers { forked_trial_with_ten_paths, path_for, volunteer_in, volunteer_named }
import ./loans
import ./main { play }
import ./stages
import ./trials

with scenarios, test_tabs

test "the author follows the testing as paths come in" {
  play(() => {
    trial = forked_trial_with_ten_paths()
    (id, ann) = (trial.id, trial.ann)
    _ = volunteer_in(ann, id, "ed")
    for number in [15, 16] { ann.send(Server.beetles.add(id, number, "A")) }
    ann.send(Server.loans.lend(id, [16], volunteer_named(ann, id, "ed").id))
    tab = ann.open_tab("/trials/{id}")
    expect tab.texts(css(".stats dd")) == ["10", "4 of 6", "3 of 4"]
    expect tab.texts(css(".waiting")) == ["Nobody has identified No. 15, No. 16 (with ed)."]

    trial.bo.send(path_for(id, 15, "1a 2a"))
    expect becomes_true(15s, () => tab.texts(css(".stats dd")) == ["11", "5 of 6", "3 of 4"])
    tab.click("Volunteers")
    expect tab.texts(css("td:nth-child(3)")) == ["5", "4", "2", "0"]
    tab.click("Beetles")
    expect tab.texts(css("td:nth-child(5)")) == ["2", "3", "2", "3", "1", "0"]
    expect tab.is_disabled("Remove beetle 15") and tab.is_enabled("Remove beetle 16")
  })
}

test "the first screen counts all the paths for the author, and their own for a volunteer" {
  play(() => {
    trial = forked_trial_with_ten_paths()
    trial.ann.send(Server.beetles.add(trial.id, 15, "A"))
    expect trial.ann.open_tab("/").texts(css(".trial-card p"))
      == ["5 beetles · 3 volunteers · 10 paths"]
    expect trial.bo.open_tab("/").texts(css(".trial-card p"))
      == ["By ann · You've identified 4 of 5"]
  })
}

test "a volunteer's open page shows how their own paths did once the trial closes" {
  play(() => {
    trial = forked_trial_with_ten_paths()
    tab = trial.bo.open_tab("/trials/{trial.id}")
    expect not tab.is_visible("Results")
    trial.ann.send(Server.stages.close(trial.id))
    expect becomes_true(
      15s,
      () => tab.is_visible("The key took you to the right species in 2 of 4."),
    )
    expect tab.texts(css(".verdict"))
      == ["A, correctly named", "B taken for A", "C, correctly named", "D taken for C"]
  })
}

test "the author downloads every path, and a note can't run as a formula" {
  play(() => {
    trial = forked_trial_with_ten_paths()
    volunteer_in(trial.ann, trial.id, "ed").send(path_for(trial.id, 14, "1b 3b 4a", "=1+1"))
    trial.ann.send(Server.stages.close(trial.id))
    tab = trial.ann.open_tab("/trials/{trial.id}")
    tab.click("Download every path")
    lines = tab.downloads()[0].text().replace("\"", "").lines().map(line => Text(line.trim()))
    expect lines.size == 12
      and lines[0].ends_with("Named as,First wrong turn,Path,Note,Stopped at,Reason")
    expect lines[5] == "12,cy,B,D,1b,1b? 3b? 4a,,,"
    expect lines[7] == "13,bo,C,C,,1b 3a?,It's worn.,,"
    expect lines[11].ends_with("=1+1,,") and not lines[11].ends_with(",=1+1,,")
  })
}

test "the next draft has the key, but no beetles or volunteers, and leaves the old one frozen" {
  play(() => {
    trial = forked_trial_with_ten_paths()
    trial.ann.send(Server.stages.close(trial.id))
    tab = trial.ann.open_tab("/trials/{trial.id}")
    tab.click("Start the next draft")
    expect tab.texts(css("h1")) == ["Ladybirds (revised)"]
      and tab.is_visible("4 questions, 4 species")
    tab.click("Remove question 4")
    tab.click("Remove")

    draft = copy trial.ann.send(Server.trials.mine())[0]
    expect (draft.stage, draft.beetle_count, draft.volunteer_count) == (:draft, 0, 0)
    tab.visit("/trials/{trial.id}/key")
    expect tab.is_visible("4 questions, 4 species")
  })
}
