// What the results make of paths that stopped. Every figure was worked out by hand.
import test_tabs { BrowserTab, css }
import server/scenarios
import ./helpers { TestedTrial, results_of, stopped, tried, whole }
import ./main { play }
import ./results
import ./stages

with scenarios, test_tabs

// Two of its attempts are correct, two are astray and three are stuck.
fn mixed_trial() -> TestedTrial {
  tried(
    [
      whole("1a 2a"),
      whole("1a 2b"),
      stopped("1a", 2, :missing_part, "No antennae."),
      stopped("1a", 2, :unclear_wording),
      stopped("", 1, :both_fit),
    ],
    [whole("1b 3a"), stopped("1a", 2, :neither_fits)],
  )
}

fn cards(tab: BrowserTab, within: Str = ".attempts") -> List<Text> {
  tab.texts(css("{within} :is(.verdict, .reason, blockquote, summary .muted)"))
}

test "a beetle's screen says where each path stopped, why, and whether it was stuck or astray" {
  play(() => {
    trial = mixed_trial()
    tab = results_of(trial)
    tab.click("No. 1")
    expect tab.is_visible("1 of 5 correct")
    expect cards(tab) == [
      "A, stuck at question 1",
      "Reason: Both leads fit",
      "A, stuck at question 2",
      "Reason: The part is missing or hidden",
      "“No antennae.”",
      "A, stuck at question 2",
      "Reason: I don't understand the wording",
      "A, correctly named",
      "A taken for B",
      "First wrong turn at 2b",
    ]

    tab.visit("/trials/{trial.id}/results/beetles/2")
    expect cards(tab) == [
      "C, already astray when it stopped at question 2",
      "Reason: Neither lead fits",
      "First wrong turn at 1a",
      "C, correctly named",
    ]
  })
}

test "a volunteer's stuck path isn't counted among those that came to the right species" {
  play(() => {
    trial = tried([stopped("1a", 2, :both_fit)], [whole("1b 3a")])
    _ = results_of(trial)
    tab = trial.bo.open_tab("/trials/{trial.id}")
    expect tab.is_visible("The key took you to the right species in 1 of 2.")
    expect cards(tab) == ["A, stuck at question 2", "Reason: Both leads fit", "C, correctly named"]
  })
}

test "the spreadsheet says where each path stopped, and why" {
  play(() => {
    trial = mixed_trial()
    trial.ann.send(Server.stages.close(trial.id))
    sheet = trial.ann.send(Server.results.spreadsheet(trial.id))
    expect sheet.starts_with("\u{feff}")
    expect sheet.lines().map(line => Text(line.trim())) == [
      "Beetle,Volunteer,True species,Named as,First wrong turn,Path,Note,Stopped at,Reason",
      "1,flo,A,,,,,1,Both leads fit",
      "1,di,A,,,1a,No antennae.,2,The part is missing or hidden",
      "1,ed,A,,,1a,,2,I don't understand the wording",
      "1,bo,A,A,,1a 2a,,,",
      "1,cy,A,B,2b,1a 2b,,,",
      "2,cy,C,,1a,1a,,2,Neither lead fits",
      "2,bo,C,C,,1b 3a,,,",
    ]
  })
}
