import calls { Edit }
import test_tabs { BrowserTab, css }
import server/scenarios { TestClient, wait }
import ../share/key_text
import ./account { joined }
import ./beetles
import ./helpers { trial_with_key }
import ./key_edits
import ./main { play }
import ./trials

with scenarios, test_tabs

// Each lead's target is given in order, from 1a on.
fn text_of(targets: [Text]) -> Text {
  List.filled_by(targets.size, i => "{i / 2 + 1}. Spotted → {targets[i]}\n").join("")
}

fn draft_with(author: TestClient, targets: [Text], all_beetles: [Str]) -> Text {
  id = trial_with_key(author, key_text.parse(text_of(targets)))
  for index, species in all_beetles { author.send(Server.beetles.add(id, index + 1, species)) }
  id
}

// Each row's species, leads and beetles.
fn listed(tab: BrowserTab) -> List<Text> {
  tab.texts(css("dialog td")).chunks(3).map(cells => cells.join(" | "))
}

fn is_draft(author: TestClient, id: Str) -> Bool {
  author.send(Server.trials.one(id)).stage is :draft
}

test "a slip shows in the list of species, and the author can go back and mend it" {
  play(() => {
    ann = joined("ann")
    id = draft_with(
      ann,
      ["2", "go to 3", "3", "Amara ovata", "Amara aenea", "Amara similata"],
      ["Amara ovata", "Amara aenea", "Amara ovata"],
    )

    real: List<Text> = [
      "Amara aenea | 3a | 1 beetle",
      "Amara ovata | 2b | 2 beetles",
      "Amara similata | 3b | No beetle",
    ]

    tab = ann.open_tab("/trials/{id}")
    tab.click("Start testing")
    expect listed(tab) == real + ["go to 3 | 1b | No beetle"]
    expect tab.texts(css("dialog tr:has(.badge.warning) .species")) == ["Amara similata", "go to 3"]
    tab.click("Go back")
    expect is_draft(ann, id) and tab.count(css("dialog[open]")) == 0

    tab.click("Key")
    tab.click("Edit question 1")
    tab.type("Where 1b goes", "3")
    tab.click("Save")
    tab.click("Overview")
    tab.click("Start testing")
    expect listed(tab) == real
    tab.click("Freeze key and start")
    expect ann.send(Server.trials.one(id)).stage is :testing
  })
}

test "a key that changes while the list is open isn't frozen until the new list has been shown" {
  play(() => {
    ann = joined("ann")
    id = draft_with(
      ann,
      ["2", "3", "Amara aenea", "Amara ovata", "Amara aenae", "Amara ovata"],
      ["Amara aenea"],
    )
    laptop = ann.open_tab("/trials/{id}")
    laptop.click("Start testing")
    unchanged: List<Text> = ["Amara aenae | 3a | No beetle", "Amara aenea | 2a | 1 beetle"]
    expect listed(laptop) == unchanged + ["Amara ovata | 2b, 3b | No beetle"]
    expect laptop.is_visible("3 species, 2 with no beetle")

    phone = ann.open_tab("/trials/{id}/key", browser: "phone")
    phone.click("Edit question 2")
    phone.type("Where 2b goes", "Amara ovatta")
    phone.click("Save")
    wait(5s)
    expect laptop.is_visible("The key has changed, so check this new list.")
    expect listed(laptop)
      == unchanged + ["Amara ovata | 3b | No beetle", "Amara ovatta | 2b | No beetle"]
    laptop.click("Freeze key and start")
    expect is_draft(ann, id)
    laptop.click("Freeze key and start")
    expect not is_draft(ann, id) and laptop.count(css("dialog[open]")) == 0
  })
}

test "a list of 301 species fits a phone, and so do its buttons" {
  set_time_limit(2m)
  play(() => {
    ann = joined("ann")
    names = List.filled_by(301, i => "Coccinella quatuordecimpunctata {i.zero_pad(3)}")
    targets = List.filled_by(600, i => if i % 2 == 0 {
      names[i / 2]
    } else if i < 599 {
      "{i / 2 + 2}"
    } else {
      names[300]
    })

    id = draft_with(ann, targets, [names[300]])
    tab = ann.open_tab("/trials/{id}")
    tab.resize(360, 640)
    tab.click("Start testing")
    expect tab.texts(css("dialog .species")) == names
    expect not tab.overflows_horizontally(css(".species-list"))
    for label in ["Go back", "Freeze key and start"] {
      box = tab.bounding_box(label)
      expect box.y + box.height <= 640.0
    }

    tab.scroll_by(css(".species-list"), 0.0, 100_000.0)
    last = tab.bounding_box(css("dialog tbody tr:last-child"))
    expect 0.0 < last.y < tab.bounding_box("Go back").y - last.height
    tab.click("Freeze key and start")
    expect not is_draft(ann, id)
  })
}

// Real names and slips, in alphabetical order.
table Name   | text: Str {
  ladybird   | "7-spot ladybird"
  misspelled | "Amara aenae"
  aenea      | "Amara aenea"
  numbered   | "Amara sp. 2"
  accented   | "Élatère"
  slip       | "go to 3"
  harpalus   | "Harpalus affinis"
}

// Lead a of each question ends at one of these. Lead b goes on, and in the end reaches `last_name`.
type Endings = List<Name> where 1 <= it.size <= 6

const last_name = "Zabrus tenebrioides"

fn targets_of(endings: [Name]) -> List<Text> {
  var targets = List<Text>()
  for index, name in endings {
    targets.append([name.text, if index + 1 < endings.size { "{index + 2}" } else { last_name }])
  }

  targets
}

// One beetle is `last_name`, and the others are `recorded`.
fn rows_for(endings: [Name], recorded: [Name]) -> List<Text> {
  var rows = List<Text>()
  for name in Name.all.filter(it => endings.has(it)) {
    leads = [1, 2, 3, 4, 5, 6].filter(it => endings.get(it - 1) == name).map(it => "{it}a")
    count = recorded.count(it => it == name)
    counted = if count == 0 { "No beetle" } else { count.with_noun("beetle", "beetles") }
    rows.push("{name.text} | {leads.join(", ")} | {counted}")
  }

  rows + ["{last_name} | {endings.size}b | 1 beetle"]
}

test "whatever key freezes, each of its species was on the screen first" (
  first: Endings,
  second: Endings,
  owned: Endings,
  is_behind: Bool,
) {
  set_time_limit(5m)
  play(() => {
    ann = joined("ann")
    recorded = owned.filter(it => first.has(it) and second.has(it))
    (before, after) = (targets_of(first), targets_of(second))
    id = draft_with(ann, before, recorded.map(it => it.text) + [last_name])
    tab = ann.open_tab("/trials/{id}")
    tab.click("Start testing")
    expect listed(tab) == rows_for(first, recorded)

    // Another device changes the key, and she presses on without having noticed.
    if first != second {
      if is_behind { tab.set_network(:offline) }
      saved = key_text.write(ann.send(Server.key_edits.current(id)))
      _ = ann.send(Server.key_edits.set_text(id, Edit.of(saved, text_of(after))))
      wait(5s)
      tab.click("Freeze key and start")
      tab.set_network(:ok)
      wait(10s)
      expect is_draft(ann, id) and listed(tab) == rows_for(second, recorded)
    }

    tab.click("Freeze key and start")
    expect ann.send(Server.trials.one(id)).stage is :testing
  })
}
