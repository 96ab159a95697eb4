import test_tabs { BrowserTab, css }
import server/scenarios { TestClient }
import ../share/key_text
import ./account { joined }
import ./beetles
import ./helpers { trial_with_key }
import ./main { play }
import ./trials

with scenarios, test_tabs

// Each lead's target is given in order, from 1a on.
fn text_of(targets: [Str]) -> Text {
  List.filled_by(targets.size, i => "{i / 2 + 1}. Spotted → {targets[i]}\n").join("")
}

fn draft_with(author: TestClient, targets: [Str], all_beetles: [Str]) -> Text {
  id = trial_with_key(author, key_text.parse(text_of(targets)))
  for index, species in all_beetles { author.send(Server.beetles.add(id, index + 1, species)) }
  id
}

// Each row's species, leads and beetles.
fn listed(tab: BrowserTab) -> List<Text> {
  tab.texts(css("dialog td")).chunks(3).map(cells => cells.join(" | "))
}

fn is_draft(author: TestClient, id: Str) -> Bool {
  author.send(Server.trials.one(id)).stage is :draft
}

test "a slip shows in the list of species, and the author can go back and mend it" {
  play(() => {
    ann = joined("ann")
    id = draft_with(
      ann,
      ["2", "go to 3", "3", "Amara ovata", "Amara aenea", "Amara similata"],
      ["Amara ovata", "Amara aenea", "Amara ovata"],
    )

    real: List<Text> = [
      "Amara aenea | 3a | 1 beetle",
      "Amara ovata | 2b | 2 beetles",
      "Amara similata | 3b | No beetle",
    ]

    tab = ann.open_tab("/trials/{id}")
    tab.click("Start testing")
    expect listed(tab) == real + ["go to 3 | 1b | No beetle"]
    expect tab.texts(css("dialog tr:has(.badge.warning) .species")) == ["Amara similata", "go to 3"]
    tab.click("Go back")
    expect is_draft(ann, id) and tab.count(css("dialog[open]")) == 0

    tab.click("Key")
    tab.click("Edit question 1")
    tab.type("Where 1b goes", "3")
    tab.click("Save")
    tab.click("Overview")
    tab.click("Start testing")
    expect listed(tab) == real
    tab.click("Freeze key and start")
    expect ann.send(Server.trials.one(id)).stage is :testing
  })
}
