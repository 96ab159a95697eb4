// What the scenes share.
import calls { Edit, ExportCall, Seen }
import test_tabs { BrowserTab, css }
import server/scenarios { TestClient }
import ../share/key_text
import ../share/keys { Key, forked_key }
import ./trials { Details }
import ../share/paths { Reason, Stop, steps_of }
import ./account { joined }
import ./volunteers { Terms, Volunteer }
import ./attempts { Answer }
import ./beetles
import ./stages
import ./key_edits { QuestionId }

// Returns what the person is told, or "allowed" if the call succeeds.
pub fn refusal<T: Owned>(person: TestClient, call: ExportCall<T>) -> Text {
  _ = person.send(call) catch error { return error.message }
  "allowed"
}

pub const no_such_trial = "There's no such trial, or you aren't part of it."

// ## Drafts

pub fn new_trial(author: TestClient, title: Str = "Ladybirds") -> Text {
  author.send(Server.trials.create(Details { title }))
}

pub fn trial_with_key(author: TestClient, key: Key = forked_key()) -> Text {
  id = new_trial(author)
  _ = author.send(Server.key_edits.set_text(id, Edit.of("", key_text.write(key))))
  id
}

pub fn question_id(author: TestClient, id: Str, number: Int) -> QuestionId {
  author.send(Server.key_edits.with_ids(id)).question_ids[number - 1]
}

pub fn start_testing_now(author: TestClient, id: Str) {
  author.send(Server.stages.start_testing(id, Seen.of(author.send(Server.key_edits.current(id)))))
}

// ## Volunteers

pub fn invitation_code(author: TestClient, id: Str) -> Text {
  author.send(Server.volunteers.roster(id)).invitation_code
}

pub fn join_by_link(author: TestClient, id: Str, volunteer: TestClient) {
  _ = volunteer.send(Server.volunteers.join(invitation_code(author, id)))
}

// Has someone create an account, and join the trial by its link.
pub fn volunteer_in(author: TestClient, id: Str, name: Str) -> TestClient {
  volunteer = joined(name)
  join_by_link(author, id, volunteer)
  volunteer
}

// Their row in the author's list, which has their id.
pub fn volunteer_named(author: TestClient, id: Str, name: Str) -> Volunteer {
  roster = author.send(Server.volunteers.roster(id))
  roster.volunteers.first_where(it => it.name == name) else panic("{name} isn't a volunteer")
}

pub fn volunteer_names(author: TestClient, id: Str) -> List<Text> {
  author.send(Server.volunteers.roster(id)).volunteers.map(it => it.name)
}

// The volunteer has been told that this discards `path_count` paths, and whether it's for good.
pub fn leaving(id: Str, path_count: Int, is_for_good: Bool = false) -> ExportCall<()> {
  Server.volunteers.leave(id, Seen.of(Terms { path_count, is_for_good }))
}

// ## Paths

pub fn whole(labels: Str) -> Answer { Answer { steps: steps_of(labels) } }

pub fn stopped(labels: Str, question: Int, reason: Reason, note: Str = "") -> Answer {
  Answer { steps: steps_of(labels), note, stop: Stop { question, reason } }
}

// The call that sends a whole path for beetle `number`.
pub fn path_for(id: Str, number: Int, labels: Str, note: Str = "") -> ExportCall<()> {
  Server.attempts.submit(id, number, Answer { ..whole(labels), note })
}

pub fn stopped_path_for(
  id: Str,
  number: Int,
  labels: Str,
  question: Int,
  reason: Reason,
  note: Str = "",
) -> ExportCall<()> {
  Server.attempts.submit(id, number, stopped(labels, question, reason, note))
}

// ## Trials that are in testing

// It has `forked_key`, and no paths. Beetles 11 to 14 are species A to D.
pub fn started_forked_trial(author: TestClient) -> Text {
  id = trial_with_key(author)
  for index, species in forked_key().species() {
    author.send(Server.beetles.add(id, 11 + index, species))
  }

  start_testing_now(author, id)
  id
}

// 1 goes to 2 or 3, 2 ends at A or B, and 3 ends at C or D.
pub const even_key = "1. X → 2\n- Y → 3\n2. X → A\n- Y → B\n3. X → C\n- Y → D"

// It has no paths. Beetle 1 is A, and beetle 2 is C. `text` can move the species.
pub fn started_even_trial(author: TestClient, text: Str = even_key) -> Text {
  id = trial_with_key(author, key_text.parse(text))
  for (number, species) in [(1, "A"), (2, "C")] {
    author.send(Server.beetles.add(id, number, species))
  }

  start_testing_now(author, id)
  id
}

pub data TrialWithPaths { id: Text, ann: TestClient, bo: TestClient }

// Ann's `started_forked_trial`. Worked out by hand, four paths are correct, and the
// questions' wrong turns are 2 of 10, 1 of 3, 3 of 5 and 0 of 1.
pub fn forked_trial_with_ten_paths() -> TrialWithPaths {
  ann = joined("ann")
  id = started_forked_trial(ann)
  (bo, cy, di) =
    (volunteer_in(ann, id, "bo"), volunteer_in(ann, id, "cy"), volunteer_in(ann, id, "di"))
  bo.send(path_for(id, 11, "1b 3b 4b"))  // This is A's second place in the key.
  cy.send(path_for(id, 11, "1a 2a"))
  bo.send(path_for(id, 12, "1a 2a"))
  cy.send(path_for(id, 12, "1b? 3b? 4a"))
  di.send(path_for(id, 12, "1a 2b"))
  bo.send(path_for(id, 13, "1b 3a?", "It's worn."))
  cy.send(path_for(id, 13, "1a 2b"))
  for person in [copy bo, cy, di] { person.send(path_for(id, 14, "1b 3a")) }
  TrialWithPaths { id, ann, bo }
}

// Ann's `started_even_trial`. Each list has what each person sent for that beetle,
// and the first person is Bo.
pub fn even_trial_with_paths(
  first_beetle: [Answer],
  second_beetle: [Answer],
  text: Str = even_key,
) -> TrialWithPaths {
  ann = joined("ann")
  id = started_even_trial(ann, text)
  names =
    ["bo", "cy", "di", "ed", "flo", "gil", "hal"][..max(first_beetle.size, second_beetle.size)]
  people = names.map(name => volunteer_in(ann, id, name))
  for at, answer in first_beetle { people[at].send(Server.attempts.submit(id, 1, answer)) }
  for at, answer in second_beetle { people[at].send(Server.attempts.submit(id, 2, answer)) }
  TrialWithPaths { id, ann, bo: people[0] }
}

// ## Results

// Closes the trial, and opens its results for Ann.
pub fn results_of(trial: TrialWithPaths) -> BrowserTab {
  trial.ann.send(Server.stages.close(trial.id))
  trial.ann.open_tab("/trials/{trial.id}/results")
}

// What the results say of each of the most misleading questions, from the top down.
pub fn ranking(tab: BrowserTab) -> List<Text> {
  tab.texts(css(".misleading :is(.row > *, .blame)"))
}
