// What the scenes share.
import calls { ExportCall }
import server/scenarios { TestClient }
import ./trials { Details }

// Returns what the person is told, or "allowed" if the call succeeds.
pub fn refusal<T: Owned>(person: TestClient, call: ExportCall<T>) -> Text {
  _ = person.send(call) catch error { return error.message }
  "allowed"
}

pub const no_such_trial = "There's no such trial, or you aren't part of it."

pub fn new_trial(author: TestClient, title: Str = "Ladybirds") -> Text {
  author.send(Server.trials.create(Details { title }))
}
