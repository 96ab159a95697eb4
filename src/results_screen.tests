import test_tabs { BrowserTab, css }
import server/scenarios
import ../share/key_text
import ./account { joined }
import ./beetles
import ./helpers {
  TrialWithPaths, even_trial_with_paths, forked_trial_with_ten_paths, path_for, ranking, results_of,
  start_testing_now, started_forked_trial, trial_with_key, volunteer_in, whole,
}
import ./main { play }
import ./stages

with scenarios, test_tabs

test "the results show the numbers that were worked out by hand" {
  play(() => {
    trial = forked_trial_with_ten_paths()
    trial.ann.send(Server.stages.close(trial.id))
    tab = trial.ann.open_tab("/trials/{trial.id}")
    tab.click("Results")
    expect tab.texts(css(".stats dd")) == ["10", "40%", "6", "0", "4 of 4"]

    // These score 3/10, 2/15 and 1/8.
    expect tab.texts(css(".misleading a")) == ["Question 3", "Question 1", "Question 2"]
    expect tab.texts(css(".misleading .count")) == ["3 of 5", "2 of 10", "1 of 3"]
    expect tab.texts(css(".misleading .rate")) == ["60%", "20%", "33%"]
    expect tab.count(css(".misleading .badge")) == 1
    expect tab.attribute(css(".misleading:first-child .rate-bar span"), "style")?.contains("60%")
      == true

    expect tab.texts(css(".confusion .pair"))
      == ["D taken for C", "B taken for A", "B taken for D", "C taken for B"]
    expect tab.texts(css(".confusion .rate")) == ["3×", "1×", "1×", "1×"]
    expect tab.texts(css(".confusion a"))
      == ["question 3", "question 2", "question 1", "question 1"]

    expect tab.texts(css("td:nth-child(3)")) == ["2", "3", "2", "3"]
    expect tab.texts(css("td:nth-child(4)")) == ["2", "1", "1", "0"]
    expect tab.texts(css(".rival")) == ["Most said C, so check its label too."]
  })
}

// Beetle 1 is A and beetle 2 is C. Each list has the path that each person sent for that beetle.
fn results_for(first_beetle: [Str], second_beetle: [Str]) -> BrowserTab {
  results_of(even_trial_with_paths(first_beetle.map(whole), second_beetle.map(whole)))
}

test "four wrong turns out of five rank above one out of one, and the screen says why" {
  play(() => {
    tab = results_for(["1a 2b", "1a 2b", "1a 2b", "1a 2b", "1a 2a"], ["1b 3b"])
    expect ranking(tab) == [
      "Question 2", "4 of 5", "80%", "4 wrong turns and 0 stuck",
      "Question 3", "Few attempts", "1 of 1", "100%", "1 wrong turn and 0 stuck",
    ]
    expect tab.has_text(css(".order"), "ranked as if five more attempts had got it right")
  })
}

test "of two questions with the same score, the one with more wrong turns comes first" {
  play(() => {
    tab = results_for(["1a 2b"], ["1b 3b", "1b 3b", "1b 3a", "1b 3a", "1b 3a", "1b 3a", "1b 3a"])
    expect ranking(tab) == [
      "Question 3", "2 of 7", "29%", "2 wrong turns and 0 stuck",
      "Question 2", "Few attempts", "1 of 1", "100%", "1 wrong turn and 0 stuck",
    ]
  })
}

test "a question with few attempts can still come first" {
  play(() => {
    tab = results_for(["1a 2b", "1a 2b", "1a 2a", "1a 2a", "1a 2a"], ["1b 3b", "1b 3b"])
    expect ranking(tab) == [
      "Question 3", "Few attempts", "2 of 2", "100%", "2 wrong turns and 0 stuck",
      "Question 2", "2 of 5", "40%", "2 wrong turns and 0 stuck",
    ]
  })
}

test "the map marks the leads that were wrongly taken, and opens a question" {
  play(() => {
    tab = results_of(forked_trial_with_ten_paths())
    expect tab.texts(css(".tip")) == ["A", "B", "C", "D", "A"]
    expect tab.texts(css(".fork.misleads text")) == ["1", "20%", "2", "33%", "3", "60%"]

    // The branches are those of questions 2, 4, 3 and 1.
    expect tab.texts(css(".branch text"))
      == ["a: 1 wrong", "b", "a", "b", "a: 3 wrong", "b", "a: 1 wrong", "b: 1 wrong"]
    tab.click("Question 2: 1 of 3 went wrong")
    expect tab.texts(css(".stats dd")) == ["33%", "3", "1", "0", "0", "0"]
  })
}

test "a pair that's confused both ways is counted once" {
  play(() => {
    trial = forked_trial_with_ten_paths()
    volunteer_in(trial.ann, trial.id, "ed").send(path_for(trial.id, 13, "1b 3b 4a"))
    tab = results_of(trial)
    expect tab.texts(css(".confusion .rate")) == ["4×", "1×", "1×", "1×"]
    expect tab.texts(css(".confusion:first-child p")) == [
      "D mixed up with C",
      "The first was taken for the second in 3 of these. Lost at question 3",
    ]
  })
}

test "a question's screen leaves out the attempts that were already lost" {
  play(() => {
    trial = forked_trial_with_ten_paths()
    tab = results_of(trial)
    tab.click("Question 3")
    expect tab.texts(css(".stats > div > *")) == [
      "Error rate",
      "60%",
      "Reached it on track",
      "5",
      "Wrongly took 3a",
      "3",
      "Wrongly took 3b",
      "0",
      "Stuck",
      "0",
      "Unsure",
      "1",
    ]
    expect tab.texts(css("[aria-label=Misled] .source"))
      == ["bo · No. 14", "cy · No. 14", "di · No. 14"]
    expect tab.texts(css("[aria-label=Unsure] .source")) == ["bo · No. 13"]
    expect tab.is_visible("“It's worn.”")

    tab.visit("/trials/{trial.id}/results/questions/5")
    expect tab.is_visible("This key has no question 5.")
  })
}

test "an attempt that doubted a question but went wrong later isn't listed as misled by it" {
  play(() => {
    trial = forked_trial_with_ten_paths()
    volunteer_in(trial.ann, trial.id, "ed").send(path_for(trial.id, 14, "1b? 3a"))
    tab = results_of(trial)
    tab.click("Question 1")
    expect tab.texts(css("[aria-label=Misled] .source")) == ["cy · No. 12", "cy · No. 13"]
    expect tab.texts(css("[aria-label=Unsure] .source")) == ["ed · No. 14"]
  })
}

test "a long ranking shows its first five until it's opened" {
  play(() => {
    ann = joined("ann")
    lines = List.filled_by(6, i => "{i + 1}. Odd ... S{i + 1}\n- Even ... {i + 2}\n")
    id = trial_with_key(ann, key_text.parse(lines.join("").replace("7", "Last")))
    for number in 1..=6 { ann.send(Server.beetles.add(id, number, "Last")) }
    start_testing_now(ann, id)

    // Each beetle goes wrong at the question with its own number.
    bo = volunteer_in(ann, id, "bo")
    for number in 1..=6 {
      bo.send(
        path_for(id, number, List.filled_by(number - 1, i => "{i + 1}b ").join("") + "{number}a")
      )
    }

    tab = results_of(TrialWithPaths { id, ann, bo })
    expect tab.count(css(".misleading")) == 5 and tab.count(css(".confusion")) == 5
    tab.click("Show all 6 questions")
    tab.click("Show all 6 pairs")
    expect tab.texts(css(".misleading .rate")) == ["100%", "50%", "33%", "25%", "20%", "17%"]
    expect tab.count(css(".confusion")) == 6
  })
}

test "a beetle's screen marks each path's first wrong turn" {
  play(() => {
    trial = forked_trial_with_ten_paths()
    trial.ann.send(Server.stages.close(trial.id))
    tab = trial.bo.open_tab("/trials/{trial.id}/results")
    tab.click("No. 12")
    expect tab.is_visible("1 of 3 correct")
    expect tab.texts(css(".verdict")) == ["B taken for A", "B, correctly named", "B taken for D"]
    expect tab.texts(css(".step-right")) == ["1a", "1a", "2b"]
    expect tab.texts(css(".step-wrong")) == ["2a", "1b?"]
    expect tab.texts(css(".step-lost")) == ["3b?", "4a"]
  })
}

test "a trial with no attempts says so, and so does one with no mistakes" {
  play(() => {
    ann = joined("ann")
    (unused, perfect) = (started_forked_trial(ann), started_forked_trial(ann))
    volunteer_in(ann, perfect, "bo").send(path_for(perfect, 12, "1a 2b"))
    for id in [copy unused, copy perfect] { ann.send(Server.stages.close(id)) }
    tab = ann.open_tab("/trials/{unused}/results")
    expect tab.is_visible("Nobody sent a path before the trial closed.")
    tab.visit("/trials/{perfect}/results")
    expect tab.texts(css(".stats dd")) == ["1", "100%", "0", "0", "2 of 4"]
    expect tab.texts(css(".fork.untested")) == ["3", "4"]
    expect tab.is_visible("No question misled anyone.")
      and tab.is_visible("No species were confused.")
  })
}
