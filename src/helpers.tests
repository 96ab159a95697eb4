// What the scenes share.
import calls { Edit, ExportCall, Seen }
import server/scenarios { TestClient }
import ../share/key_text
import ../share/keys { Key, forked_key }
import ./trials { Details }
import ../share/paths { steps_of }
import ./account { joined }
import ./volunteers
import ./attempts { Answer }
import ./beetles
import ./stages
import ./key_edits

// Returns what the person is told, or "allowed" if the call succeeds.
pub fn refusal<T: Owned>(person: TestClient, call: ExportCall<T>) -> Text {
  _ = person.send(call) catch error { return error.message }
  "allowed"
}

pub const no_such_trial = "There's no such trial, or you aren't part of it."

pub fn new_trial(author: TestClient, title: Str = "Ladybirds") -> Text {
  author.send(Server.trials.create(Details { title }))
}

pub fn trial_with_key(author: TestClient, key: Key = forked_key()) -> Text {
  id = new_trial(author)
  _ = author.send(Server.key_edits.set_text(id, Edit.of("", key_text.write(key))))
  id
}

// Has someone create an account, and join the trial by its link.
pub fn volunteer_in(author: TestClient, id: Str, name: Str) -> TestClient {
  volunteer = joined(name)
  code = author.send(Server.volunteers.roster(id)).invitation_code
  _ = volunteer.send(Server.volunteers.join(code))
  volunteer
}

pub fn start_testing_now(author: TestClient, id: Str) {
  author.send(Server.stages.start_testing(id, Seen.of(author.send(Server.key_edits.current(id)))))
}

// The key is `forked_key`, and beetles 11, 12, 13 and 14 are species A, B, C and D.
pub fn trial_in_testing(author: TestClient) -> Text {
  id = trial_with_key(author)
  for index, species in forked_key().species() {
    author.send(Server.beetles.add(id, 11 + index, species))
  }

  start_testing_now(author, id)
  id
}

pub fn path_for(id: Str, number: Int, labels: Str, note: Str = "") -> ExportCall<()> {
  Server.attempts.submit(id, number, Answer { steps: steps_of(labels), note })
}
