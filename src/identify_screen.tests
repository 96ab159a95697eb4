import test_tabs { BrowserTab, TabStorageArea, css }
import server/scenarios { TestClient, becomes_true, wait }
import ../share/paths { steps_of }
import ./account { joined, sign_in_by_form }
import ./attempts { Answer }
import ./helpers {
  started_even_trial, started_forked_trial, stopped, volunteer_in, volunteer_named, whole,
}
import ./loans
import ./main { play }
import ./stages
import ./trials

with scenarios, test_tabs

fn choose(tab: BrowserTab, label: Str) { tab.click(css(".choice b", text: label)) }

fn ready_to_send(volunteer: TestClient, id: Str) -> BrowserTab {
  tab = volunteer.open_tab("/trials/{id}/identify/11")
  for label in ["1a", "2b"] { choose(tab, label) }
  tab
}

fn drawer(tab: BrowserTab, heading: Str) -> List<Text> {
  tab.texts(css("[aria-label='{heading}'] .pin-label b"))
}

test "a volunteer keys out a beetle, changing their mind on the way" {
  play(() => {
    ann = joined("ann")
    id = started_forked_trial(ann)
    bo = volunteer_in(ann, id, "bo")
    ann.send(Server.loans.lend(id, [12, 13], volunteer_named(ann, id, "bo").id))
    tab = bo.open_tab("/trials/{id}")
    tab.click("No. 13")
    choose(tab, "1a")
    tab.click("Back to question 1")
    tab.click("I'm unsure about this one")
    choose(tab, "1b")
    choose(tab, "3b")
    tab.reload()
    choose(tab, "4a")
    expect tab.texts(css(".path-end .species")) == ["D"]
    tab.type("Note (optional)", "It's dusty.")
    tab.click("Send this path")

    expect bo.send(Server.attempts.beetle(id, 13)).answer
      == Answer { steps: steps_of("1b? 3b 4a"), note: "It's dusty." }
    expect drawer(tab, "Lent to you") == ["No. 12"]
    expect drawer(tab, "Other beetles") == ["No. 11", "No. 14"]
    expect drawer(tab, "Identified by you") == ["No. 13"] and tab.texts(css(".species")) == ["D"]
  })
}

test "the keyboard answers too, and a double click answers only one question" {
  play(() => {
    ann = joined("ann")
    id = started_forked_trial(ann)
    tab = volunteer_in(ann, id, "bo").open_tab("/trials/{id}/identify/11")
    tab.double_click(css(".lead:last-child .choice"))
    expect tab.texts(css(".trail b")) == ["1b"]
    for pressed in ["a", "backspace", "u", "b"] { tab.press(pressed) }
    expect tab.texts(css(".trail b")) == ["1b", "3b"] and tab.count(css(".trail .badge")) == 1
  })
}

test "a volunteer withdraws a path, and starts again from the first question" {
  play(() => {
    ann = joined("ann")
    id = started_forked_trial(ann)
    bo = volunteer_in(ann, id, "bo")
    tab = ready_to_send(bo, id)
    tab.click("Send this path")
    tab.back()
    expect tab.texts(css(".trail b")) == ["1a", "2b"]
    tab.press("a")
    tab.click("Withdraw this path")
    tab.click("Withdraw")
    expect tab.is_visible("Question 1: which fits your beetle?")
  })
}

test "a volunteer thinks again about stopping, then stops, and later withdraws that path" {
  play(() => {
    ann = joined("ann")
    id = started_even_trial(ann)
    bo = volunteer_in(ann, id, "bo")
    tab = bo.open_tab("/trials/{id}/identify/1")
    choose(tab, "1a")
    tab.click("I can't answer this")
    expect tab.texts(css("fieldset label")) == [
      "The part is missing or hidden",
      "I don't understand the wording",
      "Neither lead fits",
      "Both leads fit",
    ]

    tab.click("Back to the question")
    expect tab.is_visible("Question 2: which fits your beetle?")
    expect tab.texts(css(".trail b")) == ["1a"]
    expect bo.send(Server.attempts.beetle(id, 1)).answer is none

    tab.click("I can't answer this")
    tab.click("Both leads fit")
    tab.click("The part is missing or hidden")
    tab.type("Note (optional)", "No antennae.")
    tab.click("Send the path so far")
    expect bo.send(Server.attempts.beetle(id, 1)).answer
      == stopped("1a", 2, :missing_part, "No antennae.")
    expect tab.texts(css("[aria-label='Identified by you'] .pin-label > *"))
      == ["No. 1", "Stopped at question 2"]

    tab.click(css(".stopped"))
    expect tab.texts(css(".path-end p, .trail b, blockquote"))
      == ["You stopped at question 2", "The part is missing or hidden", "1a", "No antennae."]
    tab.click("Withdraw this path")
    tab.click("Withdraw")
    for label in ["1a", "2a"] { choose(tab, label) }
    tab.click("Send this path")
    expect bo.send(Server.attempts.beetle(id, 1)).answer == whole("1a 2a")
  })
}

test "a volunteer can stop at the first question, but not until they've picked a reason" {
  play(() => {
    ann = joined("ann")
    id = started_even_trial(ann)
    bo = volunteer_in(ann, id, "bo")
    tab = bo.open_tab("/trials/{id}/identify/1")
    tab.click("I'm unsure about this one")
    tab.click("I can't answer this")
    tab.click("Send the path so far")
    expect tab.count(css(".field-error")) == 1
    expect bo.send(Server.attempts.beetle(id, 1)).answer is none
    tab.click("Both leads fit")
    tab.click("Send the path so far")
    expect bo.send(Server.attempts.beetle(id, 1)).answer == stopped("", 1, :both_fit)
  })
}

test "the keyboard stops too, and takes no lead while a reason is being asked for" {
  play(() => {
    ann = joined("ann")
    id = started_even_trial(ann)
    bo = volunteer_in(ann, id, "bo")
    tab = bo.open_tab("/trials/{id}/identify/1")
    for pressed in ["b", "c", "a", "b", "u", "backspace"] { tab.press(pressed) }
    expect tab.is_focused(css("h2", text: "Question 3: which fits your beetle?"))
    expect tab.texts(css(".trail b")) == ["1b"] and not tab.is_checked("I'm unsure about this one")

    // At a species, there's no question to stop at.
    for pressed in ["a", "c", "backspace"] { tab.press(pressed) }
    expect tab.is_visible("Question 3: which fits your beetle?")

    for pressed in ["c", "tab", "down", "tab", "tab", "enter"] { tab.press(pressed) }
    expect bo.send(Server.attempts.beetle(id, 1)).answer == stopped("1b", 3, :unclear_wording)
  })
}

test "going back to an earlier question gives up the stop" {
  play(() => {
    ann = joined("ann")
    id = started_even_trial(ann)
    tab = volunteer_in(ann, id, "bo").open_tab("/trials/{id}/identify/1")
    for pressed in ["a", "c"] { tab.press(pressed) }
    tab.click("Back to question 1")
    expect tab.is_visible("Question 1: which fits your beetle?")
  })
}

test "a doubt outlasts a reload and thinking about a stop, but not a step or going back" {
  play(() => {
    ann = joined("ann")
    id = started_even_trial(ann)
    tab = volunteer_in(ann, id, "bo").open_tab("/trials/{id}/identify/1")
    tab.click("I'm unsure about this one")
    tab.reload()
    for pressed in ["c", "backspace"] { tab.press(pressed) }
    expect tab.is_checked("I'm unsure about this one")
    tab.press(each("a", "backspace"))
    expect not tab.is_checked("I'm unsure about this one")
  })
}

test "each beetle keeps its own unsent steps" {
  play(() => {
    ann = joined("ann")
    id = started_forked_trial(ann)
    tab = ready_to_send(volunteer_in(ann, id, "bo"), id)
    for (beetle, steps) in [("No. 12", 0), ("No. 11", 2)] {
      tab.click("← Ladybirds")
      tab.click(beetle)
      expect tab.count(css(".trail b")) == steps
    }
  })
}

test "a volunteer whose browser stores nothing can still send a path" {
  play(() => {
    ann = joined("ann")
    id = started_forked_trial(ann)
    bo = volunteer_in(ann, id, "bo")
    tab = bo.open_tab("/trials/{id}/identify/11")
    tab.set_storage_full(true)
    for label in ["1a", "2b"] { choose(tab, label) }
    tab.click("Send this path")
    expect bo.send(Server.attempts.beetle(id, 11)).answer == Answer { steps: steps_of("1a 2b") }
  })
}

test "a path is sent once, whatever the network does" {
  play(() => {
    ann = joined("ann")
    id = started_forked_trial(ann)
    tab = ready_to_send(volunteer_in(ann, id, "bo"), id)
    tab.set_network(each(:lost_request(1), :lost_reply(1), :repeat(5s)))
    tab.click("Send this path")
    wait(45s)
    expect ann.send(Server.trials.one(id)).attempt_count == 1
    expect not tab.has_text(css("body"), "already sent")
  })
}

test "a volunteer whose path arrives after closing is told so" {
  play(() => {
    ann = joined("ann")
    id = started_forked_trial(ann)
    tab = ready_to_send(volunteer_in(ann, id, "bo"), id)
    tab.set_network(:late_request(2s))
    tab.click("Send this path")
    ann.send(Server.stages.close(id))
    expect becomes_true(15s, () => tab.has_text(css("body"), "This trial has closed"))
    expect ann.send(Server.trials.one(id)).attempt_count == 0
  })
}

test "the next volunteer at a shared computer can't go back to the last one's path" {
  play(() => {
    ann = joined("ann")
    id = started_forked_trial(ann)
    (bo, _) = (volunteer_in(ann, id, "bo"), volunteer_in(ann, id, "cy"))
    tab = ready_to_send(bo, id)
    tab.click("Send this path")
    tab.click("Sign out")
    sign_in_by_form(tab, "cy", "a-password")
    tab.back()
    expect tab.texts(css("h1")) == ["Beetle 11"]
    expect tab.texts(css(".trail b")).is_empty()
  })
}

// A sign-out erases none of these, and the browser's history has the first two.
fn left_on_the_computer(tab: BrowserTab) -> List<Text> {
  var left: List<Text> = [tab.address(), tab.title()]
  for area in [TabStorageArea.device, :tab, :unsent] {
    for name in tab.stored_keys(area) { left.push("{name}={tab.stored(area, name) else ""}") }
  }

  left
}

test "no answer leaves a trace that the next person at the computer could read" {
  play(() => {
    ann = joined("ann")
    id = started_forked_trial(ann)
    (bo, _) = (volunteer_in(ann, id, "bo"), volunteer_in(ann, id, "cy"))
    tab = bo.open_tab("/trials/{id}/identify/11")
    before = left_on_the_computer(tab)
    for pressed in [each("a", "b"), each("u", "backspace", "b"), each("a", "b")] {
      tab.press(pressed)
      expect left_on_the_computer(tab) == before
    }

    expect tab.count(css(".trail b")) > 0
    tab.click("Sign out")
    sign_in_by_form(tab, "cy", "a-password")
    tab.visit("/trials/{id}/identify/11")
    expect tab.is_visible("Question 1: which fits your beetle?")
  })
}

test "the next person at the computer can't tell that a volunteer stopped, or was about to" {
  play(() => {
    ann = joined("ann")
    id = started_forked_trial(ann)
    (bo, _) = (volunteer_in(ann, id, "bo"), volunteer_in(ann, id, "cy"))
    tab = bo.open_tab("/trials/{id}/identify/11")
    before = left_on_the_computer(tab)
    for pressed in ["a", "c"] { tab.press(pressed) }
    tab.click("The part is missing or hidden")
    tab.type("Note (optional)", "No antennae.")
    wait(5s)
    expect left_on_the_computer(tab) == before
    was_sent = each(false, true)
    if was_sent { tab.click("Send the path so far") }

    tab.click("Sign out")
    for area in TabStorageArea.all { expect tab.stored_keys(area).is_empty() }
    sign_in_by_form(tab, "cy", "a-password")
    if was_sent { tab.back() } else { tab.visit("/trials/{id}/identify/11") }
    expect tab.is_visible("Question 1: which fits your beetle?")
    tab.press("c")
    expect not tab.is_checked("The part is missing or hidden")
      and tab.value("Note (optional)") == ""
  })
}
