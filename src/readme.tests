// The example in README.md, followed step by step. Keep the two alike.
import test_tabs { BrowserTab, css, open_tab }
import server/scenarios { becomes_true }
import ./account { join_by_form }
import ./helpers { ranking }
import ./main { play }

const key_text = """
  1a. Elytra black, with red marks ... 2
  1b. Elytra red, with black spots ... Seven-spot ladybird
  2a. Each mark shaped like a comma ... Pine ladybird
  2b. Each mark round ... Kidney-spot ladybird
  """

const beetles: List<(Text, Text)> = [
  ("1", "Seven-spot ladybird"),
  ("2", "Pine ladybird"),
  ("3", "Kidney-spot ladybird"),
]

// Returns the invitation link's path.
fn write_draft(ann: BrowserTab) -> Text {
  ann.click("New trial")
  ann.type("Title", "Ladybirds")
  ann.click("Create trial")
  ann.click("Key")
  ann.click("Paste a key")
  ann.type(css("dialog textarea"), key_text)
  ann.click("Save key")

  ann.click("Beetles")
  for (number, species) in beetles {
    ann.type("Number on its label", number)
    ann.type(css(".new-beetle select"), species)
    ann.click("Add beetle")
  }

  ann.click("Volunteers")
  ann.click("Copy link")
  ann.copied()?.strip_prefix("https://page.test") else panic("no link was copied")
}

fn key_out(bo: BrowserTab, beetle: Str, labels: [Str]) {
  bo.click(beetle)
  for label in labels { bo.click(css(".choice b", text: label)) }
}

test "the README's example gives the results that it says" with scenarios, test_tabs {
  set_time_limit(2m)
  play(() => {
    ann = open_tab("/")
    join_by_form(ann, "ann")
    bo = open_tab(write_draft(ann), browser: "private window")
    join_by_form(bo, "bo")
    bo.click("Join as a volunteer")
    for label in ["Overview", "Start testing", "Freeze key and start"] { ann.click(label) }

    expect becomes_true(15s, () => bo.is_visible("Choose the beetle in your hand"))
    key_out(bo, "No. 1", ["1b"])
    bo.click("Send this path")
    key_out(bo, "No. 2", ["1a", "2b"])
    bo.click("Send this path")
    key_out(bo, "No. 3", ["1a"])
    for label in ["I can't answer this", "Both leads fit", "Send the path so far"] {
      bo.click(label)
    }

    for label in ["Close the trial", "Close and reveal", "See the results"] { ann.click(label) }
    expect ann.texts(css(".stats > div > *")) == [
      "Attempts", "3", "Correct", "33%", "Went astray", "1", "Stuck", "1", "Questions tested",
      "2 of 2",
    ]
    expect ranking(ann)
      == ["Question 2", "Few attempts", "2 of 2", "100%", "1 wrong turn and 1 stuck"]
    expect ann.texts(css(".confusion :is(.rate, p)"))
      == ["1×", "Pine ladybird taken for Kidney-spot ladybird", "Lost at question 2"]
  })
}
