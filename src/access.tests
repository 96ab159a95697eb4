import calls { Edit, Seen }
import server/access_test { Customer }
import server/scenarios { TestClient, anonymous }
import server/two_worlds
import ../share/question_fields { LeadFields, QuestionFields }
import ./account { joined, signed_in }
import ./figures { new_figure }
import ./helpers {
  invitation_code, leaving, new_trial, path_for, question_id, start_testing_now, volunteer_named,
}
import ./main { play }
import ./people { invited }
import ./key_edits
import ./beetles
import ./stages
import ./volunteers
import ./loans
import ./attempts

// This fails if a user can see or change what's another's, or use what's only for staff. It finds
// each export by itself. What the app is meant to share is listed here.
test "each route keeps users apart" with scenarios {
  set_time_limit(5m)
  access_test.run(play, set_up_users, [
    :shared("/_calls/account/join"),
    :shared("/_calls/reset/*"),
    // An invitation link works for whoever has it.
    :shared_input("/_calls/volunteers/invitation", "code"),
    :shared_input("/_calls/volunteers/join", "code"),
  ])
}

// The test above lets a `:shared` route send anything. This one plays a scene twice, changing only
// a secret, and fails if any route then sends an outsider something different. blindness.tests
// does the same for the true species and the paths.
test "only staff can tell what a member's email address is" with scenarios {
  set_time_limit(5m)
  two_worlds.run(play, worlds => {
    (admin, (bo, _)) = (signed_in("admin"), invited("bo"))
    _ = worlds.secretly_either(
      owner: admin,
      outsiders: [copy bo, anonymous()],
      () => admin.post_call(Server.people.invite("Ann", "ann@example.com", :member)),
      () => admin.post_call(Server.people.invite("Ann", "amy@example.com", :member)),
    )

    // two_worlds can't make up a picture.
    id = new_trial(admin)
    for outsider in [bo, anonymous()] { _ = outsider.post_call(new_figure(id, 1, "Leg")) }
  })
}

// List what a lower role may use after `except`, so that a route that's added later is refused too.
const only_for_admins = """
  /_calls/people/* except /_calls/people/list /_calls/people/invite /_calls/people/withdraw
  /_calls/people/set_disabled
  """

// This is called for each of two users, on one server. If the test can't make an export work, it
// prints a line to add here, and a release waits for that.
fn set_up_users(name: Str) -> Customer {
  (user, signed_out, admin) = (joined(name), joined("old-{name}"), signed_in("admin"))
  expect signed_out.post("/_calls/sign_out", "").status() == 204
  ((clerk, _), (leaver, leaver_id)) =
    (invited("clerk-{name}", :staff), invited("left-{name}", :staff))
  write_draft(user, name)
  volunteer = joined("helper-{name}")
  _ = run_trial(user, volunteer, name)
  user.send(Server.stages.close(run_trial(user, volunteer, name)))
  Customer {
    people: [user, volunteer],
    staff: [copy admin, copy clerk],  // They may see every user's data.
    staff_only: ["/_calls/people/*"],
    refused: [(signed_out, "/_calls/account/my_name"), (clerk, only_for_admins)],
    leavers: [(leaver, admin.new_call(Server.people.set_disabled(leaver_id, true)))],
  }
}

// Sends each call that edits a draft, with the user's name in what's saved.
fn write_draft(author: TestClient, name: Str) {
  id = new_trial(author, "{name}'s draft")
  text = "1a. Like {name} ... {name} major\n1b. Plain ... {name} minor"
  _ = author.send(Server.key_edits.set_text(id, Edit.of("", text)))
  author.send(Server.key_edits.add_question(id, 2, QuestionFields {}))
  typed = QuestionFields { a: LeadFields { wording: "Like {name}", target: "{name} rara" } }
  opened = question_id(author, id, 2)
  _ = author.send(Server.key_edits.update_question(id, opened, Edit.of(QuestionFields {}, typed)))

  // The test sends that edit again, so only later questions are renumbered.
  author.send(Server.key_edits.add_question(id, 3, QuestionFields {}))
  seen = Seen.of(author.send(Server.key_edits.current(id)))
  _ = author.send(Server.key_edits.insert_question(id, seen, 3))
  seen_again = Seen.of(author.send(Server.key_edits.current(id)))
  author.send(Server.key_edits.remove_question(id, seen_again, 3))
  for number in [1, 2] { author.send(Server.beetles.add(id, number, "{name} major")) }
  for number in [1, 2] { author.send(new_figure(id, number, "{name}'s leg")) }
  author.send(Server.figures.remove(id, Seen.of(author.send(Server.figures.list(id))[1])))
  author.send(Server.beetles.add(id, 3, "{name} rara"))
  _ = author.send(Server.beetles.correct(id, 1, Edit.of("{name} major", "{name} minor")))
  author.send(Server.beetles.remove(id, Seen.of(author.send(Server.beetles.list(id))[1])))
}

// Sends each call of a trial up to its closing, and returns its id.
fn run_trial(author: TestClient, volunteer: TestClient, name: Str) -> Text {
  id = new_trial(author, "{name}'s trial")
  text = "1a. Like {name} ... {name} major\n1b. Plain ... {name} minor"
  _ = author.send(Server.key_edits.set_text(id, Edit.of("", text)))
  for number in [1, 2] { author.send(Server.beetles.add(id, number, "{name} major")) }

  code = invitation_code(author, id)
  _ = volunteer.send(Server.volunteers.join(code))
  listed = volunteer_named(author, id, "helper-{name}")
  author.send(Server.volunteers.remove(id, Seen.of(listed)))
  _ = volunteer.send(Server.volunteers.join(code))
  volunteer.send(leaving(id, 0))
  _ = volunteer.send(Server.volunteers.join(code))
  author.send(Server.loans.lend(id, [1], listed.id))

  start_testing_now(author, id)
  for number in [1, 2] { volunteer.send(path_for(id, number, "1b", "{name}'s note")) }
  volunteer.send(
    Server.attempts.withdraw(id, Seen.of(volunteer.send(Server.attempts.beetle(id, 2))))
  )
  id
}
