// Leaving a trial, as the volunteer and the author see it.
import test_tabs { BrowserTab, css, role }
import server/scenarios { becomes_true, wait }
import ./account { joined }
import ./beetles
import ./helpers {
  TrialWithPaths, even_trial_with_paths, invitation_code, new_trial, no_such_trial, path_for,
  results_of, start_testing_now, started_even_trial, stopped, trial_with_key, volunteer_in,
  volunteer_named, volunteer_names, whole,
}
import ./loans
import ./main { play }
import ./results
import ./stages
import ./trials

with scenarios, test_tabs

const way_back = "You can come back by the invitation link, for as long as it works."
const for_good = "It has closed, so you can't come back, or see its results again."
const has_closed = "This trial has closed since you were asked, so you're still in it. If you leave now, you can't come back."
const has_changed = "Your number of paths has changed since you were asked, so you're still in this trial, and nothing was discarded."

// Returns what the question says.
fn ask_to_leave(tab: BrowserTab) -> List<Text> {
  tab.click("Leave this trial")
  tab.texts(css("dialog p"))
}

fn shows_no_trials(tab: BrowserTab) -> Bool {
  tab.address() == "/" and tab.is_visible("Your trials") and tab.count(css(".trial-card")) == 0
}

// The author's numbers of paths and of volunteers.
fn counts(trial: TrialWithPaths) -> (Int, Int) {
  summary = trial.ann.send(Server.trials.one(trial.id))
  (summary.attempt_count, summary.volunteer_count)
}

test "a volunteer leaves a draft, and is then told that there's no such trial" {
  play(() => {
    ann = joined("ann")
    id = new_trial(ann)
    tab = volunteer_in(ann, id, "bo").open_tab("/")
    tab.click("Ladybirds")
    expect ask_to_leave(tab) == [way_back]
    tab.click("Leave")
    expect shows_no_trials(tab) and volunteer_names(ann, id).is_empty()
    tab.back()
    expect not tab.screen().contains("Ladybirds")
    tab.visit("/trials/{id}")
    expect tab.texts(css("h1")) == [no_such_trial]
  })
}

test "leaving discards whole and stopped paths, and cancelling changes nothing" {
  play(() => {
    trial = even_trial_with_paths(
      [whole("1a 2b"), whole("1a 2a")],
      [stopped("1b", 3, :neither_fits, "Odd.")],
    )
    tab = trial.bo.open_tab("/trials/{trial.id}")
    question = ["This discards your 2 paths, notes and all. {way_back}"]
    expect ask_to_leave(tab) == question
    tab.click("Cancel")
    expect counts(trial) == (3, 2) and tab.address() == "/trials/{trial.id}"

    expect ask_to_leave(tab) == question
    tab.click("Leave")
    expect shows_no_trials(tab) and counts(trial) == (1, 1)
    expect trial.ann.send(Server.beetles.list(trial.id)).map(it => it.attempt_count) == [1, 0]

    desk = results_of(trial)
    expect desk.texts(css(".stats > div > *"))[..4] == ["Attempts", "1", "Correct", "100%"]
    report = trial.ann.send(Server.results.summary(trial.id))
    expect report.most_misleading.is_empty() and report.confusions.is_empty()
    rows = trial.ann.send(Server.results.spreadsheet(trial.id)).replace("\"", "")
    expect rows.lines()[1..].map(row => Text(row.trim())) == ["1,cy,A,A,,1a 2a,,,"]
  })
}

test "a beetle stays lent to someone who leaves, and they can come back and start it afresh" {
  play(() => {
    ann = joined("ann")
    id = started_even_trial(ann)
    tab = volunteer_in(ann, id, "bo").open_tab("/trials/{id}")
    code = invitation_code(ann, id)
    ann.send(Server.loans.lend(id, [2], volunteer_named(ann, id, "bo").id))
    key_out_beetle_2(tab, "3b")
    _ = ask_to_leave(tab)
    tab.click("Leave")
    desk = ann.open_tab("/trials/{id}/beetles")
    expect desk.texts(css("td .holder")) == ["—", "bo"]
    expect desk.texts(css("td:nth-child(5)")) == ["0", "0"]

    tab.visit("/join/{code}")
    tab.click("Join as a volunteer")
    expect tab.texts(css("[aria-label='Lent to you'] .pin-label b")) == ["No. 2"]
    key_out_beetle_2(tab, "3a")
    expect tab.texts(css("[aria-label='Identified by you'] .species")) == ["C"]
  })
}

fn key_out_beetle_2(tab: BrowserTab, last_lead: Str) {
  tab.click("No. 2")
  for label in ["1b", last_lead] { tab.click(css(".choice b", text: label)) }
  tab.click("Send this path")
}

test "a path that's sent while they're being asked keeps them in, until they're asked again" {
  play(() => {
    trial = even_trial_with_paths([whole("1a 2a")], [])
    tab = trial.bo.open_tab("/trials/{trial.id}")
    expect ask_to_leave(tab) == ["This discards your 1 path, notes and all. {way_back}"]
    trial.bo.send(path_for(trial.id, 2, "1b 3a"))
    wait(each(0s, 15s))  // The page may or may not have heard of it.
    tab.click("Leave")
    expect tab.is_visible(has_changed) and counts(trial) == (2, 1)

    expect ask_to_leave(tab) == ["This discards your 2 paths, notes and all. {way_back}"]
    tab.click("Leave")
    expect shows_no_trials(tab) and counts(trial) == (0, 0) and not tab.is_visible(has_changed)
  })
}

test "neither a path from before they were asked, nor anyone else's change, keeps them in" {
  play(() => {
    trial = even_trial_with_paths([whole("1a 2a")], [])
    (id, ann) = (trial.id, trial.ann)
    tab = trial.bo.open_tab("/trials/{id}")
    trial.bo.send(path_for(id, 2, "1b 3a"))
    wait(15s)
    expect ask_to_leave(tab) == ["This discards your 2 paths, notes and all. {way_back}"]
    ann.send(Server.beetles.add(id, 3, "B"))
    volunteer_in(ann, id, "cy").send(path_for(id, 1, "1a 2b"))
    wait(15s)
    tab.click("Leave")
    expect shows_no_trials(tab) and counts(trial) == (1, 1)
  })
}

test "they're taken to their list even if the reply is lost" {
  play(() => {
    trial = even_trial_with_paths([whole("1a 2a")], [])
    tab = trial.bo.open_tab("/trials/{trial.id}")
    _ = ask_to_leave(tab)
    tab.set_network(:lost_reply(each(1, 3)))
    tab.click("Leave")
    expect becomes_true(30s, () => shows_no_trials(tab))
    expect counts(trial) == (0, 0)
  })
}

test "the author isn't offered a way to leave" {
  play(() => {
    ann = joined("ann")
    (draft, testing, closed) = (new_trial(ann), started_even_trial(ann), started_even_trial(ann))
    ann.send(Server.stages.close(closed))
    for id in [draft, testing, closed] {
      tab = ann.open_tab("/trials/{id}")
      expect tab.is_visible("Instructions for volunteers")
        and not tab.is_visible("Leave this trial")
    }
  })
}

test "once the trial closes, a volunteer who has paths is told why they can't leave" {
  play(() => {
    trial = even_trial_with_paths([whole("1a 2a")], [])
    tab = trial.bo.open_tab("/trials/{trial.id}")
    _ = ask_to_leave(tab)
    trial.ann.send(Server.stages.close(trial.id))
    if each(true, false) {
      // They confirm before the page has heard of the closing.
      tab.click("Leave")
      expect tab.is_visible(
        "This trial has closed, and its results include your paths, so you can't leave it."
      )
    }

    wait(15s)
    expect tab.count(css("dialog[open]")) == 0
    expect tab.is_visible("This trial's results include your paths, so you can't leave it.")
    expect not tab.is_visible(role(:button, "Leave this trial")) and counts(trial) == (1, 1)
  })
}

test "a volunteer who has no paths leaves a closed trial, and is warned that it's for good" {
  play(() => {
    trial = even_trial_with_paths([whole("1a 2a")], [])
    cy = volunteer_in(trial.ann, trial.id, "cy")
    trial.ann.send(Server.stages.close(trial.id))
    tab = cy.open_tab("/trials/{trial.id}")
    expect ask_to_leave(tab) == [for_good]
    tab.click("Leave")
    expect shows_no_trials(tab) and counts(trial) == (1, 1)
  })
}

test "a closing while they're being asked keeps them in, until they've been warned" {
  play(() => {
    trial = even_trial_with_paths([whole("1a 2a")], [])
    (id, ann) = (trial.id, trial.ann)
    cy = volunteer_in(ann, id, "cy")
    tab = cy.open_tab("/trials/{id}")
    expect ask_to_leave(tab) == [way_back]
    ann.send(Server.stages.close(id))
    (delay, shown) = each((0s, "Testing"), (15s, "Closed"))
    wait(delay)
    expect tab.texts(css("main > header .badge")) == [shown]
    tab.click("Leave")
    expect volunteer_names(ann, id) == ["bo", "cy"] and tab.is_visible(has_closed)
    expect tab.is_visible("Results") and cy.send(Server.results.summary(id)).attempt_count == 1

    expect ask_to_leave(tab) == [for_good]
    tab.click("Leave")
    expect shows_no_trials(tab) and volunteer_names(ann, id) == ["bo"]
  })
}

test "the start of testing doesn't keep them in, and the link lets them back" {
  play(() => {
    ann = joined("ann")
    id = trial_with_key(ann)
    ann.send(Server.beetles.add(id, 1, "A"))
    tab = volunteer_in(ann, id, "bo").open_tab("/trials/{id}")
    expect ask_to_leave(tab) == [way_back]
    start_testing_now(ann, id)
    wait(each(0s, 15s))  // The page may or may not have heard of it.
    tab.click("Leave")
    expect shows_no_trials(tab) and volunteer_names(ann, id).is_empty()
    tab.visit("/join/{invitation_code(ann, id)}")
    tab.click("Join as a volunteer")
    expect volunteer_names(ann, id) == ["bo"]
  })
}
