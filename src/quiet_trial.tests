// What people are told in a trial where most of the beetles and volunteers have no paths.
import test_tabs { css }
import server/scenarios { TestClient, becomes_true }
import ../share/key_text
import ./account { joined }
import ./beetles
import ./helpers {
  invitation_code, path_for, ranking, start_testing_now, trial_with_key, volunteer_in,
}
import ./main { play }
import ./stages
import ./volunteers

with scenarios, test_tabs

// Leads 1b and 2b both go to question 3.
const rejoining_key = """
  1a. Red ... 2
  1b. Black ... 3
  2a. Hairy ... A
  2b. Bare ... 3
  3a. Long ... B
  3b. Short ... C
  """

data QuietTrial { id: Text, ann: TestClient, bo: TestClient, cy: TestClient }

// It's in testing, and beetles 1 to 14 are all B.
fn trial_with_no_paths() -> QuietTrial {
  ann = joined("ann")
  id = trial_with_key(ann, key_text.parse(rejoining_key))
  for number in 1..=14 { ann.send(Server.beetles.add(id, number, "B")) }
  (bo, cy) = (volunteer_in(ann, id, "bo"), volunteer_in(ann, id, "cy"))
  start_testing_now(ann, id)
  QuietTrial { id, ann, bo, cy }
}

// The first is correct, and the second goes wrong at question 3.
fn QuietTrial.send_two_paths(self) {
  @bo.send(path_for(@id, 13, "1a 2b 3a"))
  @bo.send(path_for(@id, 14, "1b 3b"))
}

fn closed_trial_with_two_paths() -> QuietTrial {
  trial = trial_with_no_paths()
  trial.send_two_paths()
  trial.ann.send(Server.stages.close(trial.id))
  trial
}

test "the overview names up to twelve beetles that nobody has identified, and counts the rest" {
  play(() => {
    trial = trial_with_no_paths()
    tab = trial.ann.open_tab("/trials/{trial.id}")
    twelve = "No. 1, No. 2, No. 3, No. 4, No. 5, No. 6, No. 7, No. 8, No. 9, No. 10, No. 11, No. 12"
    expect tab.texts(css(".waiting")) == ["Nobody has identified {twelve} or 2 more."]
    trial.send_two_paths()
    expect becomes_true(15s, () => tab.is_visible("Nobody has identified {twelve}."))
  })
}

test "before she removes a volunteer, the author is told of their paths only if they have any" {
  play(() => {
    trial = trial_with_no_paths()
    trial.send_two_paths()
    tab = trial.ann.open_tab("/trials/{trial.id}/volunteers")
    advice = "To keep them from joining again, replace the link too."
    tab.click("Remove bo")
    expect tab.texts(css("dialog p")) == ["This discards their 2 paths. {advice}"]
    tab.click("Cancel")
    tab.click("Remove cy")
    expect tab.texts(css("dialog p")) == [advice]
    tab.click("Cancel")

    listed = trial.ann.send(Server.volunteers.roster(trial.id)).volunteers
    expect listed.map(it => "{it.name} {it.attempt_count}") == ["bo 2", "cy 0"]
  })
}

test "the results show where a key rejoins, and that nobody identified a beetle" {
  play(() => {
    trial = closed_trial_with_two_paths()
    tab = trial.ann.open_tab("/trials/{trial.id}/results")
    expect ranking(tab)
      == ["Question 3", "Few attempts", "1 of 2", "50%", "1 wrong turn and 0 stuck"]
    expect tab.texts(css(".tip")) == ["A", "B", "C", "On to question 3"]
    expect tab.texts(css(".branch.misleads text")) == ["b: 1 wrong"]
    tab.click("No. 1")
    expect tab.is_visible("Nobody identified beetle 1.")
  })
}

test "after closing, the link takes no newcomer, and a volunteer can send no first path" {
  play(() => {
    trial = closed_trial_with_two_paths()
    code = invitation_code(trial.ann, trial.id)
    newcomer = joined("di").open_tab("/join/{code}")
    expect newcomer.is_visible("This trial has closed, so it takes no more volunteers.")
    expect not newcomer.is_visible("Join as a volunteer")

    tab = trial.cy.open_tab("/join/{code}")
    tab.click("Open this trial")
    expect tab.is_visible("You didn't send any before the trial closed.")
    tab.visit("/trials/{trial.id}/identify/1")
    expect tab.is_visible("This trial has closed, so it takes no more paths.")
  })
}

test "the next draft keeps the instructions, and its title says it's revised if there's room" {
  play(() => {
    trial = closed_trial_with_two_paths()
    (length, ending) = each((110, " (revised)"), (111, ""))
    title = "x".repeat(length)
    tab = trial.ann.open_tab("/trials/{trial.id}")
    tab.click("Edit title and instructions")
    tab.type("Title", title)
    tab.type("Instructions", "Use a lens.")
    tab.click("Save")
    tab.click("Start the next draft")
    tab.click("Overview")
    expect tab.is_visible("Before testing starts")
    expect tab.texts(css("h1")) == ["{title}{ending}"] and tab.is_visible("Use a lens.")
  })
}
