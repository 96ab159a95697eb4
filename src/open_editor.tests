// An author has a question open on her laptop, while her phone changes the key in any way that it
// can. The test keeps its own note of which question is hers, and many of them look alike.
import test_tabs { BrowserTab, css }
import server/scenarios { wait }
import ../share/key_text
import ../share/keys { Key, Lead, Question }
import ./account { joined }
import ./helpers { trial_with_key }
import ./key_edits
import ./main { play }

with scenarios, test_tabs

type Index = Int where 0 <= it < 4

type Change =
  | insert(Index)
  | remove(Index)
  | reword(Index)
  | text_insert(Index)
  | text_copy(Index)
  | text_remove(Index)
  | text_replace(Index)
  | text_swap(Index, Index)
  | text_reword(Index)

type Changes = List<Change> where 1 <= it.size <= 3

data Row { question: Question, is_hers: Bool = false }

fn row_for(name: Str) -> Row {
  a = Lead { wording: "Like {name}", target: :species(name) }
  Row { question: Question { a, b: Lead { wording: "Not so" } } }
}

fn key_of(rows: [Row]) -> Key { Key { questions: rows.map(row => row.question) } }

// Makes the change on the phone, and in `rows`. `name` is one that the key doesn't have yet.
fn make(change: Change, phone: BrowserTab, edit rows: List<Row>, name: Str) {
  size = rows.size
  match change {
    :insert(index) => {
      phone.click("Insert a question before {index % size + 1}")
      phone.click("Cancel")
      rows.insert(index % size, Row { question: Question {} })
      return
    }
    :remove(index) => {
      phone.click("Remove question {index % size + 1}")
      phone.click("Remove")
      _ = rows.remove(index % size)
      return
    }
    :reword(index) => {
      number = index % size + 1
      phone.click("Edit question {number}")
      for side in ["a", "b"] { phone.type("Lead {number}{side}", name) }
      phone.click("Save")
      edit question = rows[number - 1].question
      (question.a.wording, question.b.wording) = (name, name)
      return
    }
    :text_insert(index) => rows.insert(index % (size + 1), row_for(name))
    :text_copy(index) => rows.insert(index % size, Row { ..rows[index % size], is_hers: false })
    :text_remove(index) => _ = rows.remove(index % size)
    :text_replace(index) => rows[index % size] = row_for(name)
    :text_swap(first, second) => if rows[first % size].question != rows[second % size].question {
      rows.swap(first % size, second % size)
    }
    :text_reword(index) => rows[index % size].question.a.wording = name
  }

  phone.click("Edit as text")
  phone.type("Key", key_text.write(key_of(rows)))
  phone.click("Save key")
}

test "what's typed for a question is saved to that one, or else it's quoted" (
  opened: Index,
  changes: Changes,
  is_laptop_behind: Bool,
) {
  set_time_limit(5m)
  play(() => {
    var rows = ["A", "B", "C", "D"].map(name => row_for(name))
    rows[opened].is_hers = true
    ann = joined("ann")
    id = trial_with_key(ann, key_of(rows))
    address = "/trials/{id}/key"
    (laptop, phone) = (ann.open_tab(address), ann.open_tab(address, browser: "phone"))
    laptop.click("Edit question {opened + 1}")
    laptop.type("Lead {opened + 1}a", "Densely hairy")
    if is_laptop_behind { laptop.set_network(:offline) }

    var has_moved = false
    for index, change in changes {
      make(change, phone, edit rows, "New {index}")
      has_moved = has_moved or rows.get(opened)?.is_hers != true
      wait(5s)
    }

    // She insists for as long as the page lets her.
    for button in ["Save", "Keep mine", "Save"] {
      if laptop.is_visible(button) { laptop.click(button) }
      laptop.set_network(:ok)
      wait(10s)
    }

    is_quoted = laptop.texts(css("#notices")).join("").contains("Densely hairy")
    if not is_quoted {
      hers = rows.find_where(row => row.is_hers) else panic("it has gone, and nothing is quoted")
      rows[hers].question.a.wording = "Densely hairy"
    }

    expect ann.send(Server.key_edits.current(id)) == key_of(rows)
    expect laptop.count(css(".questions form")) == 0

    // The app can always tell unless the key was saved as text, so it mustn't give up needlessly.
    if has_moved or changes.all(it => it is :insert(_) | :remove(_) | :reword(_)) {
      expect is_quoted == has_moved
    }
  })
}
