import test_tabs { css }
import server/scenarios
import ../share/keys { forked_key }
import ./account { joined }
import ./helpers { refusal, trial_with_key }
import ./key_edits
import ./main { play }

with scenarios

test "an author records beetles, corrects one and removes one" with test_tabs {
  play(() => {
    ann = joined("ann")
    tab = ann.open_tab("/trials/{trial_with_key(ann)}/beetles")
    for (number, species) in [("30", "A"), ("4", "C"), ("12", "A"), ("4", "B")] {
      tab.type("Number on its label", number)
      tab.type(css("select[name=species]"), species)
      tab.click("Add beetle")
    }

    expect tab.is_visible("There's already a beetle 4.")
    expect tab.texts(css("td b")) == ["4", "12", "30"]
    expect tab.texts(css("td .species")) == ["C", "A", "A"]
    expect tab.texts(css(".untested")) == ["No beetle yet for B, D"]

    tab.click("Correct beetle 12")
    tab.type("Its true species", "D")
    tab.click("Save")
    tab.click("Remove beetle 4")
    tab.click("Remove")
    expect tab.texts(css("td .species")) == ["D", "A"]
  })
}

test "a beetle whose species has left the key is marked, and can be corrected" with test_tabs {
  play(() => {
    ann = joined("ann")
    id = trial_with_key(ann)
    ann.send(Server.beetles.add(id, 7, "B"))
    ann.send(Server.key_edits.remove_question(id, Seen.of(forked_key()), 2))
    tab = ann.open_tab("/trials/{id}/beetles")
    expect tab.is_visible("Not in the key")
    tab.click("Correct beetle 7")
    tab.type("Its true species", "C")
    tab.click("Save")
    expect not tab.is_visible("Not in the key")
  })
}

test "a beetle's species has to be one of the key's" {
  play(() => {
    ann = joined("ann")
    id = trial_with_key(ann)
    expect refusal(ann, Server.beetles.add(id, 7, "Z")) == "The key doesn't lead to Z."
    ann.send(Server.beetles.add(id, 7, "A"))
    expect refusal(ann, Server.beetles.correct(id, 7, Edit.of("A", "Z")))
      == "The key doesn't lead to Z."
    expect refusal(ann, Server.beetles.correct(id, 8, Edit.of("A", "B")))
      == "There's no beetle 8 in this trial."
  })
}
