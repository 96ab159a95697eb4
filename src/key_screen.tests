import calls { Edit }
import test_tabs { BrowserTab, css }
import server/scenarios { becomes_true }
import ../share/key_text
import ./account { joined }
import ./helpers { new_trial, trial_with_key }
import ./key_edits
import ./main { play }

with scenarios, test_tabs

test "an author types a question, and is shown what's still missing" {
  play(() => {
    ann = joined("ann")
    tab = ann.open_tab("/trials/{new_trial(ann)}/key")
    tab.type("Lead 1a", "Hairy")
    tab.type("Where 1a goes", "1")
    tab.type("Lead 1b", "Smooth")
    tab.type("Where 1b goes", "Amara aenea")
    tab.click("Add question 1")
    expect tab.is_visible("Lead 1a has to go to a question after 1, or to a species.")
    tab.type("Where 1a goes", "2")
    tab.click("Add question 1")
    expect tab.texts(css(".wording")) == ["Hairy", "Smooth"] and tab.value("Lead 2a") == ""
    expect tab.texts(css(".problem")) == ["Lead 1a goes to question 2, which hasn't been written."]

    tab.click("Edit question 1")
    tab.type("Where 1a goes", "Amara Aenea")
    tab.click("Save")
    expect tab.texts(css(".problem")) == ["“Amara Aenea” is also spelled “Amara aenea”."]
  })
}

test "an author pastes a key, and a mistake in it is pointed out" {
  play(() => {
    ann = joined("ann")
    tab = ann.open_tab("/trials/{new_trial(ann)}/key")
    tab.click("Paste a key")
    tab.type("Key", "1. Hairy ... 2\n- Smooth")
    tab.click("Save key")
    expect tab.is_visible("Line 2 needs dots or an arrow before where it leads.")
    for button in ["Use an example", "Replace"] { tab.click(button) }
    tab.click("Save key")
    expect tab.is_visible("9 questions, 10 species") and tab.count(css(".problem")) == 0
  })
}

test "a pasted lead loses its label and nothing else, even if it's saved again" {
  play(() => {
    ann = joined("ann")
    for (pasted, wording) in [
      ("2a(♂). Tarsi wide", "(♂). Tarsi wide"),
      ("2a(<5). Tarsi wide", "(<5). Tarsi wide"),
      ("2(1).A small one", "A small one"),
      ("2 (1). Tarsi wide", "Tarsi wide"),
      ("2(1). Tarsi wide", "Tarsi wide"),
      ("2(1b)a. Tarsi wide", "Tarsi wide"),
      ("2a. (3) spots", "(3) spots"),
      ("2 (3) spots", "(3) spots"),
    ] {
      tab = ann.open_tab("/trials/{new_trial(ann)}/key")
      tab.click("Paste a key")
      tab.type("Key", "1a. Red ... A\n1b. Black ... 2\n{pasted} ... B\n2b. Dull ... C")
      tab.click("Save key")
      expect tab.texts(css(".wording")) == ["Red", "Black", wording, "Dull"]
      tab.click("Edit as text")
      tab.type("Key", tab.value("Key").replace("Red", "Pink"))
      tab.click("Save key")
      expect tab.texts(css(".wording")) == ["Pink", "Black", wording, "Dull"]
      tab.close()
    }
  })
}

test "inserting and removing a question renumbers the rest" {
  play(() => {
    ann = joined("ann")
    tab = ann.open_tab("/trials/{trial_with_key(ann)}/key")
    tab.click("Insert a question before 3")
    expect tab.is_focused("Lead 3a")
    tab.click("Cancel")
    expect tab.texts(css(".target")) == ["2", "4", "A", "B", "?", "?", "C", "5", "D", "A"]
    tab.click("Remove question 2")
    tab.click("Remove")
    expect tab.texts(css(".target")) == ["?", "3", "?", "?", "C", "4", "D", "A"]
  })
}

test "an edit doesn't overwrite one from another device until the author says so" {
  play(() => {
    ann = joined("ann")
    address = "/trials/{trial_with_key(ann)}/key"
    (laptop, phone) = (ann.open_tab(address), ann.open_tab(address, browser: "phone"))
    for (tab, wording) in [(laptop, "Striped"), (phone, "Banded")] {
      tab.click("Edit question 2")
      tab.type("Lead 2a", wording)
    }

    laptop.click("Save")
    phone.click("Save")
    expect phone.has_text(css("body"), "This changed to “Striped” while you were editing")
    expect laptop.texts(css(".wording"))[2] == "Striped"
  })
}

const short_key = "1a. Black → 2\n1b. Red → A\n2a. Hairy → B\n2b. Bare → C\n"

const longer_key =
  "1a. Black → 2\n1b. Red → A\n2a. Long → 3\n2b. Short → D\n3a. Hairy → B\n3b. Bare → C\n"

fn save_as_text(tab: BrowserTab, text: Str) {
  tab.click("Edit as text")
  tab.type("Key", text)
  tab.click("Save key")
}

test "of two devices that reword one lead, the second can keep its wording or take the other's" {
  play(() => {
    ann = joined("ann")
    id = trial_with_key(ann, key_text.parse(short_key))
    address = "/trials/{id}/key"
    (laptop, phone) = (ann.open_tab(address), ann.open_tab(address, browser: "phone"))
    for tab in [laptop, phone] { tab.click("Edit question 2") }
    if each(false, true) {
      save_as_text(laptop, short_key.replace("Hairy", "Striped"))
    } else {
      laptop.type("Lead 2a", "Striped")
      laptop.click("Save")
    }

    phone.type("Lead 2a", "Banded")
    phone.click("Save")
    (choice, wording) = each(("Keep mine", "Banded"), ("Use theirs", "Striped"))
    phone.click(choice)
    phone.click("Save")
    expect key_text.write(ann.send(Server.key_edits.current(id)))
      == short_key.replace("Hairy", wording)
  })
}

test "an editor closes when its question moves, and what was typed is quoted" {
  play(() => {
    ann = joined("ann")
    id = trial_with_key(ann, key_text.parse(short_key))
    address = "/trials/{id}/key"
    (laptop, phone) = (ann.open_tab(address), ann.open_tab(address, browser: "phone"))
    laptop.click("Edit question 2")
    laptop.type("Lead 2a", "Densely hairy")

    (device, is_text) = each((laptop, true), (phone, true), (phone, false))
    if is_text {
      save_as_text(device, longer_key)
    } else {
      device.click("Insert a question before 2")
    }

    expect becomes_true(15s, () => laptop.is_visible("Edit question 3"))
    expect laptop.count(css(".questions form")) == 0
    expect laptop.has_text(css("#notices"), "Densely hairy")

    with_blank = "1a. Black → 3\n1b. Red → A\n2a.  → \n2b.  → \n3a. Hairy → B\n3b. Bare → C\n"
    expect key_text.write(ann.send(Server.key_edits.current(id)))
      == if is_text { longer_key } else { with_blank }
  })
}

test "every field of every editor that closes is quoted in full" {
  play(() => {
    ann = joined("ann")
    tab = ann.open_tab("/trials/{trial_with_key(ann)}/key")
    var typed = List<Text>()
    for number in [2, 3] {
      tab.click("Edit question {number}")
      for lead in ["{number}a", "{number}b"] {
        (wording, target) = ("{"Hairy ".repeat(80)}in {lead}", "Amara sp. {lead}")
        tab.type("Lead {lead}", wording)
        tab.type("Where {lead} goes", target)
        typed.append([wording, target])
      }
    }

    save_as_text(tab, longer_key)
    for text in typed { expect tab.has_text(css("#notices"), text) }
  })
}

test "a save that arrives after its question has moved is refused, and is quoted" {
  play(() => {
    ann = joined("ann")
    id = trial_with_key(ann, key_text.parse(short_key))
    tab = ann.open_tab("/trials/{id}/key")
    tab.click("Edit question 2")
    tab.type("Lead 2a", "Densely hairy")
    tab.set_network(:late_request(2s))
    tab.click("Save")

    // The question that now has that number is just like hers.
    doubled = short_key + "3a. Hairy → B\n3b. Bare → C\n"
    _ = ann.send(Server.key_edits.set_text(id, Edit.of(short_key, doubled)))
    expect becomes_true(15s, () => tab.is_visible("Edit question 2"))
    expect tab.has_text(css("#notices"), "Densely hairy")
    expect key_text.write(ann.send(Server.key_edits.current(id))) == doubled
  })
}

test "typing that's left behind isn't put back into the question that has taken its number" {
  play(() => {
    ann = joined("ann")
    id = trial_with_key(ann, key_text.parse(short_key))
    tab = ann.open_tab("/trials/{id}/key")
    tab.click("Edit question 2")
    tab.type("Lead 2a", "Densely hairy")
    tab.click("Beetles")
    _ = ann.send(Server.key_edits.set_text(id, Edit.of(short_key, longer_key)))
    if each(false, true) { tab.back() } else { tab.click("Key") }
    expect becomes_true(15s, () => tab.is_visible("Edit question 3"))
    expect tab.has_text(css("#notices"), "Densely hairy")
    tab.click("Edit question 2")
    expect tab.value("Lead 2a") == "Long"
  })
}

test "opening a second question doesn't throw away the edit of the first" {
  play(() => {
    ann = joined("ann")
    tab = ann.open_tab("/trials/{trial_with_key(ann)}/key")
    tab.click("Edit question 3")
    tab.type("Lead 3a", "Striped")
    tab.click("Edit question 1")
    expect tab.is_visible("Lead 3a") and tab.value("Lead 3a") == "Striped"
  })
}

test "a slip of the hand doesn't throw away a key that's being edited as text" {
  play(() => {
    ann = joined("ann")
    tab = ann.open_tab("/trials/{new_trial(ann)}/key")
    tab.click("Paste a key")
    tab.type("Key", "1a. Striped")

    // A click outside the dialog does the same.
    tab.press("escape")
    expect tab.is_visible("Discard your changes?")
    tab.click("Keep editing")
    expect tab.value("Key") == "1a. Striped"
    tab.press("escape")
    tab.click("Discard")
    tab.click("Paste a key")
    expect tab.value("Key") == ""
    tab.press("escape")
    expect tab.count(css("dialog[open]")) == 0
  })
}

test "the example only replaces what she has typed if she agrees" {
  play(() => {
    ann = joined("ann")
    tab = ann.open_tab("/trials/{new_trial(ann)}/key")
    typed = "1a. Elytra hairy ..... A\n1b. Elytra bare B"
    tab.click("Paste a key")
    tab.type("Key", typed)
    tab.click("Save key")
    expect tab.is_visible("Line 2 needs dots or an arrow before where it leads.")
    tab.click("Use an example")
    expect tab.is_visible(replacing)
    tab.click("Keep my text")
    expect tab.value("Key") == typed
    tab.click("Use an example")
    tab.click("Replace")
    expect tab.value("Key") == key_text.example

    tab.click("Use an example")
    expect not tab.is_visible(replacing)
    for nothing_of_hers in ["", " \n\t", "{key_text.example}\n"] {
      tab.type("Key", nothing_of_hers)
      tab.click("Use an example")
      expect tab.value("Key") == key_text.example and not tab.is_visible(replacing)
    }
  })
}

const replacing = "Replace your text with the example?"

// The buttons are read from the page, so one that's added later is pressed too.
test "nothing but Cancel loses a key that's being typed as text, unless she agrees" {
  set_time_limit(2m)
  typed = each(
    "x",
    "1a. Hairy ... A\n1b. Bare B",
    key_text.example.replace("..... 3", "3"),
    "{key_text.example}\n10a. Mine",
  )
  play(() => {
    ann = joined("ann")
    is_new = each(true, false)
    id = if is_new { new_trial(ann) } else { trial_with_key(ann) }
    tab = ann.open_tab("/trials/{id}/key")
    tab.click(if is_new { "Paste a key" } else { "Edit as text" })
    tab.type("Key", typed)
    for button in tab.texts(css(".key-text button")).filter(it => it != "Cancel") {
      tab.click(button)
      if tab.count(css("dialog[open]")) > 1 { tab.press("escape") }
      expect tab.value("Key") == typed
    }
  })
}

// Whether it's still in one of the page's fields, or else quoted in a notice.
fn still_has(tab: BrowserTab, typed: Str) -> Bool {
  labels = List.filled_by(6, i => "Lead {i + 1}a")
  labels.any(label => tab.is_visible(label) and tab.value(label) == typed)
    or tab.has_text(css("body"), typed)
}

test "no button outside a question's form loses what was typed in it" {
  play(() => {
    ann = joined("ann")
    tab = ann.open_tab("/trials/{trial_with_key(ann)}/key")
    tab.click("Edit question 3")
    typed = [("Lead 3a", "Striped"), ("Lead 5a", "Banded")]
    for (label, wording) in typed { tab.type(label, wording) }

    number = each(1, 4)
    buttons: List<Text> = each(
      ["Edit question {number}"],
      ["Insert a question before {number}"],
      ["Remove question {number}", "Remove"],
      ["Edit as text", "Save key"],
    )

    for button in buttons { tab.click(button) }
    for (_, wording) in typed { expect still_has(tab, wording) }
  })
}
