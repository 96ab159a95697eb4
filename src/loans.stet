// The author's record of who has each beetle. A loan outlasts the trial, and even the volunteer's
// place in it, since she still has to get the beetle back.
import calls
import server/backend { User }
import ./access
import ./state { State }

export mutation lend(user: User, edit db: State, id: Text, numbers: List<Int>, volunteer_id: Text) {
  _ = access.trial(db, user, id, :supervise)
  if not db.volunteers.has((id, volunteer_id)) {
    fail calls.invalid("They aren't one of this trial's volunteers.")
  }

  for number in numbers {
    access.check_has_beetle(db, id, number)
    db.loans.put((id, number), volunteer_id)
  }
}

export mutation take_back(user: User, edit db: State, id: Text, numbers: List<Int>) {
  _ = access.trial(db, user, id, :supervise)
  for number in numbers { db.loans.remove((id, number)) }
}
