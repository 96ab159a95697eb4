// What the results make of paths that stopped. Every number was worked out by hand.
import calls { Edit }
import test_tabs { BrowserTab, css }
import server/scenarios
import ./beetles
import ./helpers {
  TrialWithPaths, even_key, even_trial_with_paths, ranking, results_of, stopped, whole,
}
import ./main { play }
import ./results
import ./stages

with scenarios, test_tabs

// Two of its attempts are correct, two are astray and three are stuck.
fn mixed_trial() -> TrialWithPaths {
  even_trial_with_paths(
    [
      whole("1a 2a"),
      whole("1a 2b"),
      stopped("1a", 2, :missing_part, "No antennae."),
      stopped("1a", 2, :unclear_wording),
      stopped("", 1, :both_fit),
    ],
    [whole("1b 3a"), stopped("1a", 2, :neither_fits)],
  )
}

fn cards(tab: BrowserTab, within: Str = ".attempts") -> List<Text> {
  tab.texts(css("{within} :is(.verdict, .reason, blockquote, summary .muted)"))
}

// Its error rate, its attempts, its wrong turns by each lead, its stuck attempts and its doubts.
fn open_question(tab: BrowserTab, id: Str, number: Int) -> List<Text> {
  tab.visit("/trials/{id}/results/questions/{number}")
  tab.texts(css(".stats dd"))
}

test "the results show stuck attempts apart from wrong turns, and in no confusion" {
  play(() => {
    tab = results_of(mixed_trial())
    expect tab.texts(css(".stats > div > *")) == [
      "Attempts", "7", "Correct", "29%", "Went astray", "2", "Stuck", "3", "Questions tested",
      "3 of 3",
    ]
    expect ranking(tab) == [
      "Question 2", "Few attempts", "3 of 4", "75%", "1 wrong turn and 2 stuck",
      "Question 1", "2 of 7", "29%", "1 wrong turn and 1 stuck",
    ]
    expect tab.attribute(css(".misleading:first-child .rate-bar span"), "style")?.contains("75%")
      == true
    expect tab.texts(css(".confusion :is(.rate, p)"))
      == ["1×", "A taken for B", "Lost at question 2"]
    expect tab.texts(css("tbody td")) == ["No. 1", "A", "5", "1", "3", "No. 2", "C", "2", "1", "0"]

    // The branches are those of questions 2, 3 and 1.
    expect tab.texts(css(".branch text")) == ["a", "b: 1 wrong", "a", "b", "a: 1 wrong", "b"]
    expect tab.texts(css(".fork text")) == ["1", "29%", "1 stuck", "2", "75%", "2 stuck", "3"]
    expect tab.is_visible("Question 2: 1 of 4 went wrong, and 2 got stuck")
  })
}

test "a question's screen counts its stuck attempts by reason, and not those that were astray" {
  play(() => {
    trial = mixed_trial()
    tab = results_of(trial)
    expect open_question(tab, trial.id, 2) == ["75%", "4", "0", "1", "2", "0"]
    expect tab.texts(css(".reasons li > *")) == [
      "The part is missing or hidden", "1",
      "I don't understand the wording", "1",
      "Neither lead fits", "0",
      "Both leads fit", "0",
    ]
    expect tab.texts(css("[aria-label=Stuck] .source")) == ["di · No. 1", "ed · No. 1"]
    expect tab.is_visible("“No antennae.”") and tab.count(css(".verdict")) == 3

    expect open_question(tab, trial.id, 1) == ["29%", "7", "1", "0", "1", "0"]
    expect cards(tab, "[aria-label=Misled]") == [
      "C, already astray when it stopped at question 2",
      "Reason: Neither lead fits",
      "First wrong turn at 1a",
    ]
    expect cards(tab, "[aria-label=Stuck]") == ["A, stuck at question 1", "Reason: Both leads fit"]
    expect open_question(tab, trial.id, 3) == ["0%", "1", "0", "0", "0", "0"]
  })
}

test "of two questions with the same score, the one with more blamed attempts comes first" {
  play(() => {
    stops = [stopped("1b", 3, :missing_part), stopped("1b", 3, :both_fit)]
    trial = even_trial_with_paths([whole("1a 2b")], stops + List.filled(5, whole("1b 3a")))
    tab = results_of(trial)
    expect ranking(tab) == [
      "Question 3", "2 of 7", "29%", "0 wrong turns and 2 stuck",
      "Question 2", "Few attempts", "1 of 1", "100%", "1 wrong turn and 0 stuck",
    ]
    expect open_question(tab, trial.id, 1) == ["0%", "8", "0", "0", "0", "0"]
  })
}

test "an attempt is stuck even at a question whose leads both reach its species" {
  play(() => {
    text = even_key.replace("C", "A").replace("D", "C")
    tab = results_of(even_trial_with_paths([stopped("", 1, :both_fit), whole("1b 3a")], [], text))
    expect ranking(tab)
      == ["Question 1", "Few attempts", "1 of 2", "50%", "0 wrong turns and 1 stuck"]
    expect tab.is_visible("No species were confused.")
    expect tab.texts(css(".fork.misleads .fork-number")) == ["1"]
    expect tab.count(css(".branch.misleads")) == 0
  })
}

test "the hint about a wrong label leaves out the attempts that stopped" {
  play(() => {
    said_b = each(3, 2)
    stops = List.filled(3, stopped("1a", 2, :missing_part))
    tab = results_of(
      even_trial_with_paths(List.filled(said_b, whole("1a 2b")) + [whole("1a 2a")] + stops, [])
    )
    expect (tab.texts(css(".misleading .count")), tab.texts(css(".rival")))
      == if said_b == 3 {
        (["6 of 7"], ["Most said B, so check its label too."])
      } else {
        (["5 of 6"], [])
      }
  })
}

test "correcting a beetle's species can make an astray stop a stuck one, and a stop isn't a doubt" {
  play(() => {
    trial = even_trial_with_paths([stopped("1b?", 3, :neither_fits)], [])
    is_corrected = each(false, true)
    if is_corrected {
      _ = trial.ann.send(Server.beetles.correct(trial.id, 1, Edit.of("A", "D")))
    }

    tab = results_of(trial)
    (third, first) = (open_question(tab, trial.id, 3), open_question(tab, trial.id, 1))
    if is_corrected {
      expect first == ["0%", "1", "0", "0", "0", "1"] and third == ["100%", "1", "0", "0", "1", "0"]
      expect tab.texts(css("[aria-label=Unsure] .verdict")) == ["D, stuck at question 3"]
    } else {
      expect first == ["100%", "1", "0", "1", "0", "1"] and third == ["—", "0", "0", "0", "0", "0"]
      expect tab.texts(css("[aria-label=Misled] .verdict"))
        == ["A, already astray when it stopped at question 3"]
    }
  })
}

test "a beetle's screen says where each path stopped, why, and whether it was stuck or astray" {
  play(() => {
    trial = mixed_trial()
    tab = results_of(trial)
    tab.click("No. 1")
    expect tab.is_visible("1 of 5 correct")
    expect cards(tab) == [
      "A, stuck at question 1",
      "Reason: Both leads fit",
      "A, stuck at question 2",
      "Reason: The part is missing or hidden",
      "“No antennae.”",
      "A, stuck at question 2",
      "Reason: I don't understand the wording",
      "A, correctly named",
      "A taken for B",
      "First wrong turn at 2b",
    ]

    tab.visit("/trials/{trial.id}/results/beetles/2")
    expect cards(tab) == [
      "C, already astray when it stopped at question 2",
      "Reason: Neither lead fits",
      "First wrong turn at 1a",
      "C, correctly named",
    ]
  })
}

test "a volunteer's stuck path isn't counted among those that came to the right species" {
  play(() => {
    trial = even_trial_with_paths([stopped("1a", 2, :both_fit)], [whole("1b 3a")])
    _ = results_of(trial)
    tab = trial.bo.open_tab("/trials/{trial.id}")
    expect tab.is_visible("The key took you to the right species in 1 of 2.")
    expect cards(tab) == ["A, stuck at question 2", "Reason: Both leads fit", "C, correctly named"]
  })
}

test "the spreadsheet says where each path stopped, and why" {
  play(() => {
    trial = mixed_trial()
    trial.ann.send(Server.stages.close(trial.id))
    sheet = trial.ann.send(Server.results.spreadsheet(trial.id))
    expect sheet.starts_with("\u{feff}")
    expect sheet.lines().map(line => Text(line.trim())) == [
      "Beetle,Volunteer,True species,Named as,First wrong turn,Path,Note,Stopped at,Reason",
      "1,flo,A,,,,,1,Both leads fit",
      "1,di,A,,,1a,No antennae.,2,The part is missing or hidden",
      "1,ed,A,,,1a,,2,I don't understand the wording",
      "1,bo,A,A,,1a 2a,,,",
      "1,cy,A,B,2b,1a 2b,,,",
      "2,cy,C,,1a,1a,,2,Neither lead fits",
      "2,bo,C,C,,1b 3a,,,",
    ]
  })
}
