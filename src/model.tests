// A slow, plain model of a trial, written from NOTES.md. It shares no code with the scoring or the
// report, and covers the numbers that no claim does, such as the doubts and each beetle's counts.
import calls { Edit, Seen }
import server/scenarios { TestClient, kill, start }
import ../share/findings { BeetleResult, Confusion, QuestionResult, Report }
import ../share/keys { Species, forked_key }
import ../share/paths { Reason, Step, Stop, steps_of }
import ./account { joined }
import ./attempts { Answer }
import ./beetles
import ./entry { Entry }
import ./helpers { join_by_link, leaving, refusal, started_forked_trial, volunteer_named }
import ./main { play }
import ./report
import ./results { MarkedAttempt }
import ./stages
import ./state { Attempt }
import ./trials
import ./volunteers

// Every way through `forked_key`.
table Route  | labels: Str | named: Species {
  to_a       | "1a 2a"     | "A"
  to_b       | "1a 2b"     | "B"
  to_c       | "1b 3a"     | "C"
  to_d       | "1b 3b 4a"  | "D"
  to_a_again | "1b 3b 4b"  | "A"
}

const all_species: List<Species> = ["A", "B", "C", "D"]

type Person = bo | cy | di
type Beetle = Int where 11 <= it <= 14

type Position = Int where 0 <= it < 3

// Someone who gives up does so at that position in their route, counting round if it's shorter.
data Sent {
  person: Person,
  beetle: Beetle,
  route: Route,
  doubts: [Bool; 3],
  gives_up: (Position, Reason)?,
}

fn Sent.length(self) -> Int {
  whole = steps_of(@route.labels).size
  if @gives_up is some((position, _)) { position % whole } else { whole }
}

fn Sent.steps(self) -> List<Step> {
  sure = steps_of(@route.labels)
  List.filled_by(@length(), i => Step { ..sure[i], is_unsure: @doubts[i] })
}

fn Sent.stop(self) -> Stop? {
  (_, reason) = try @gives_up
  Stop { question: steps_of(@route.labels)[@length()].question, reason }
}

fn Sent.answer(self) -> Answer { Answer { steps: @steps(), stop: @stop() } }

fn Sent.named(self) -> Species? {
  if @gives_up is none { @route.named } else { none }
}

data Model {
  labels: Map<Int, Species> =
    Map.of([11, 12, 13, 14], number => (number, all_species[number - 11])),
  paths: List<Sent> = [],
}

fn Model.species(self, sent: Sent) -> Species { @labels[sent.beetle] }

// An attempt is on track for as long as it's the start of a route to the true species.
fn Model.lost_at(self, sent: Sent) -> Int? {
  taken = steps_of(sent.route.labels)
  right_routes = Route.all.filter(route => route.named == @species(sent))
  for at in 0..sent.length() {
    if not right_routes.any(route => steps_of(route.labels).starts_with(taken[..at + 1])) {
      return at
    }
  }

  none
}

fn Model.counted_steps(self, sent: Sent) -> List<Step> {
  if @lost_at(sent) is some(at) { sent.steps()[..at + 1] } else { sent.steps() }
}

fn Model.wrong_turn(self, sent: Sent) -> Step? { sent.steps()[try @lost_at(sent)] }

fn Model.stuck_at(self, sent: Sent) -> Int? {
  if @lost_at(sent) is none { sent.stop()?.question } else { none }
}

fn Model.question(self, number: Int) -> QuestionResult {
  steps = @paths.flat_map(sent => @counted_steps(sent)).filter(step => step.question == number)
  turns = @paths.filter_map(sent => @wrong_turn(sent)).filter(step => step.question == number)
  stuck = @paths.count(sent => @stuck_at(sent) == number)
  QuestionResult {
    number,
    reached: steps.size + stuck,
    wrong: turns.size,
    wrong_by_a: turns.count(step => step.side is :a),
    stuck,
    unsure: steps.count(step => step.is_unsure),
  }
}

fn Model.confusions(self) -> List<Confusion> {
  var found = List<Confusion>()
  for first in all_species {
    for second in all_species {
      one_way = @paths.filter(it => @species(it) == first and it.named() == second)
      other_way = @paths.filter(it => @species(it) == second and it.named() == first)
      is_commoner =
        one_way.size > other_way.size or (one_way.size == other_way.size and first < second)
      if one_way.is_empty() or not is_commoner { continue }
      found.push(Confusion {
        first,
        second,
        first_as_second: one_way.size,
        second_as_first: other_way.size,
        blamed_questions: [1, 2, 3, 4].filter(number => {
          (one_way + other_way).any(sent => @wrong_turn(sent)?.question == number)
        }),
      })
    }
  }

  found.sorted_by(it => -(it.first_as_second + it.second_as_first))
}

fn Model.beetle(self, number: Int) -> BeetleResult {
  species = @labels[number]
  own = @paths.filter(sent => sent.beetle == number)
  names = own.filter_map(sent => sent.named())
  rival = all_species.first_where(name => {
    votes = names.count(it => it == name)
    name != species and votes >= 3 and votes > names.size - votes
  })

  BeetleResult {
    number,
    species,
    attempts: own.size,
    correct: names.count(it => it == species),
    stuck: own.count(sent => @stuck_at(sent) is not none),
    rival,
  }
}

fn Model.report(self) -> Report {
  questions = [1, 2, 3, 4].map(number => @question(number))
  Report {
    attempt_count: @paths.size,
    correct_count: @paths.count(sent => sent.named() == @species(sent)),
    astray_count: @paths.count(sent => @wrong_turn(sent) is not none),
    stuck_count: @paths.count(sent => @stuck_at(sent) is not none),
    questions,
    most_misleading: questions.filter(it => it.wrong > 0 or it.stuck > 0).sorted_by(it => {
      blamed = it.wrong + it.stuck
      (-(blamed * 1_000_000_000 / (it.reached + 5)), -blamed, it.number)
    }),
    confusions: @confusions(),
    beetles: @labels.keys().sorted().map(number => @beetle(number)),
  }
}

test "the whole report agrees with the model" (paths: List<Sent>) {
  model = Model { paths }
  entries = paths.map(sent => Entry {
    volunteer_id: sent.person.name,
    beetle: sent.beetle,
    species: model.species(sent),
    attempt: Attempt { steps: sent.steps(), stop: sent.stop() },
  })

  expect report.make(forked_key(), model.labels, entries) == model.report()
}

// ## The whole server
// Ann runs two trials at once, with the same volunteers and the same beetle numbers.

type Which = Int where 0 <= it < 2

type Action =
  | send(Which, List<Sent>)
  | withdraw(Which, Person, Beetle)
  | relabel(Which, Beetle, Route)
  | remove_and_rejoin(Which, Person)
  | leave_and_rejoin(Which, Person)
  | restart

type Actions = List<Action> where it.size <= 8

data Cast { ann: TestClient, people: List<TestClient>, ids: List<Text> }

test "two trials on one server each agree with the model" (actions: Actions) with scenarios {
  set_time_limit(5m)
  play(() => {
    ann = joined("ann")
    cast = Cast {
      people: Person.all.map(person => joined(person.name)),
      ids: [started_forked_trial(ann), started_forked_trial(ann)],
      ann,
    }

    for id in cast.ids {
      for person in Person.all { cast.join(id, person) }
    }

    var models = [Model {}, Model {}]
    for action in actions { cast.act(edit models, action) }
    for which, id in cast.ids {
      cast.expect_trays(id, models[which])
      cast.ann.send(Server.stages.close(id))
      cast.expect_results(id, models[which])
    }
  })
}

fn Cast.join(self, id: Str, person: Person) { join_by_link(@ann, id, @people[Int(person)]) }

fn Cast.act(self, edit models: [Model], action: Action) {
  match action {
    :send(which, paths) => for sent in paths {
      call = Server.attempts.submit(@ids[which], sent.beetle, sent.answer())
      is_first = models[which].path_of(sent.person, sent.beetle) is none
      expect refusal(@people[Int(sent.person)], call)
        == if is_first { "allowed" } else { "You've already sent a path for beetle {sent.beetle}." }
      if is_first { models[which].paths.push(sent) }
    }
    :withdraw(which, person, beetle) => {
      seen = Seen.of(@people[Int(person)].send(Server.attempts.beetle(@ids[which], beetle)))
      @people[Int(person)].send(Server.attempts.withdraw(@ids[which], seen))
      models[which].paths.retain(it => it.person != person or it.beetle != beetle)
    }
    :relabel(which, beetle, route) => {
      change = Edit.of(models[which].labels[beetle], route.named)
      _ = @ann.send(Server.beetles.correct(@ids[which], beetle, change))
      models[which].labels[beetle] = route.named
    }
    :remove_and_rejoin(which, person) => {
      listed = volunteer_named(@ann, @ids[which], person.name)
      @ann.send(Server.volunteers.remove(@ids[which], Seen.of(listed)))
      @join(@ids[which], person)
      models[which].paths.retain(it => it.person != person)
    }
    :leave_and_rejoin(which, person) => {
      path_count = models[which].paths.count(it => it.person == person)
      @people[Int(person)].send(leaving(@ids[which], path_count))
      @join(@ids[which], person)
      models[which].paths.retain(it => it.person != person)
    }
    :restart => {
      kill()
      start([])
    }
  }
}

fn Model.path_of(self, person: Person, beetle: Int) -> Sent? {
  @paths.first_where(it => it.person == person and it.beetle == beetle)
}

fn Cast.expect_trays(self, id: Str, model: Model) {
  expect @ann.send(Server.trials.one(id)).attempt_count == model.paths.size
  for person in Person.all {
    expect @people[Int(person)].send(Server.attempts.tray(id)).map(it => it.answer)
      == [11, 12, 13, 14].map(beetle => model.path_of(person, beetle)?.answer())
  }
}

fn Cast.expect_results(self, id: Str, model: Model) {
  bo = @people[Int(Person.bo)]
  for reader in [copy @ann, copy bo] {
    expect reader.send(Server.results.summary(id)) == model.report()
  }

  expect_marks(
    bo.send(Server.results.marked(id, :mine)),
    model,
    _ => "You",
    sent => sent.person is :bo,
  )
  for number in 11..=14 {
    shown = @ann.send(Server.results.marked(id, :of_beetle(number)))
    expect_marks(shown, model, person => person.name, sent => sent.beetle == number)
  }

  for number in 1..=4 {
    shown = bo.send(Server.results.marked(id, :troubled_by(number)))
    expect_marks(
      shown,
      model,
      person => if person is :bo { "You" } else { "A volunteer" },
      sent => {
        model.wrong_turn(sent)?.question == number
          or model.stuck_at(sent) == number
          or model.counted_steps(sent).any(step => step.question == number and step.is_unsure)
      },
    )
  }
}

fn expect_marks(
  shown: [MarkedAttempt],
  model: Model,
  name_of: fn(Person) -> Text,
  is_wanted: fn(Sent) -> Bool,
) {
  wanted = model.paths.filter(is_wanted).map(sent => MarkedAttempt {
    volunteer: name_of(sent.person),
    beetle: sent.beetle,
    species: model.species(sent),
    named: sent.named(),
    steps: sent.steps(),
    stop: sent.stop(),
    outcome: match (model.wrong_turn(sent), sent.stop()) {
      (some(turn), _) => :astray(turn)
      (none, some(stop)) => :stuck(stop)
      (none, none) => :correct
    },
    note: "",
  })

  expect shown.size == wanted.size
  for mark in wanted {
    expect shown.count(it => it == mark) == wanted.count(it => it == mark)
  }
}
