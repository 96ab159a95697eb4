import ../share/keys { Question, Side, Target, forked_key, question_to }
import ../share/paths { steps_of }

// Each question's wrong turns, stuck attempts and arrivals.
fn counts(key: Key, cases: [Case]) -> List<(Int, Int, Int)> {
  score(key, cases).tallies.map(tally => (tally.wrong, tally.stuck, tally.reached))
}

fn case_of(species: Species, labels: Str, stop_at: Int? = none) -> Case {
  stop = stop_at.map(question => Stop { question, reason: :neither_fits })
  Case { species, steps: steps_of(labels), stop }
}

expect counts(forked_key(), []) == List.filled(4, (0, 0, 0))

test "an attempt that's already lost doesn't count at the questions that it goes on to" {
  cases = [
    case_of("B", "1b 3b 4a"),  // It's lost at 1, so it counts at neither 3 nor 4.
    case_of("B", "1a 2b"),
    case_of("C", "1b 3b 4b"),  // It's lost at 3.
    case_of("D", "1b 3b 4a"),
    case_of("A", "1b 3b 4a"),  // It's on track until 4, since A also keys out at 4b.
  ]

  expect counts(forked_key(), cases) == [(1, 0, 5), (0, 0, 1), (1, 0, 3), (1, 0, 2)]
}

test "a stop is blamed on its question only if the attempt came to it on track" {
  cases = [
    case_of("A", "", stop_at: 1),  // It's stuck, though both leads reach A.
    case_of("D", "1b 3b", stop_at: 4),
    case_of("C", "1b 3b", stop_at: 4),  // It's lost at 3, so it doesn't count at 4.
    case_of("D", "1a", stop_at: 2),     // It's lost at 1.
  ]

  expect counts(forked_key(), cases) == [(1, 1, 4), (0, 0, 0), (1, 0, 2), (0, 1, 1)]
}

// ## A plain model
// This lists every path through the key. An attempt is on track for as long as it's the start of a
// path to the true species.

type Small = Int where 0 <= it < 6

// A small number jumps ahead by that many questions, if there are enough, and the rest are species.
fn drawn_key(leads: [(Small, Small)]) -> Key {
  Key {
    questions: List.filled_by(leads.size, i => {
      question_to(
        drawn_target(leads[i].0, i + 1, leads.size),
        drawn_target(leads[i].1, i + 1, leads.size),
      )
    }),
  }
}

fn drawn_target(drawn: Small, number: Int, size: Int) -> Target {
  if drawn < 3 and number + drawn < size {
    :question(number + drawn + 1)
  } else {
    :species("S{drawn}")
  }
}

fn paths_from(key: Key, target: Target) -> List<List<Step>> {
  :question(question) = target else return [[]]
  Side.all.flat_map(side => {
    step = Step { question, side }
    paths_from(key, step.target(key)).map(rest => [step] + rest)
  })
}

test "the rates match a model that lists every path" (
  leads: [(Small, Small); 6],
  picks: List<(u8, u8, Small?)>,
) {
  key = drawn_key(leads)
  all_paths = paths_from(key, :question(1))
  var cases = List<Case>()
  var reached = List.filled(6, 0), wrong = List.filled(6, 0), stuck = List.filled(6, 0)
  for (right, taken, given_up) in picks {
    species = ending(key, all_paths[right % all_paths.size]) else panic("a path has an end")
    route = all_paths[taken % all_paths.size]
    end = given_up.map(it => it % route.size) else route.size
    stop = route.get(end).map(step => Stop { question: step.question, reason: :both_fit })
    cases.push(Case { species, steps: route[..end], stop })
    right_paths = all_paths.filter(path => ending(key, path) == species)
    for at, step in route {
      reached[step.question - 1] += 1
      if at == end {
        stuck[step.question - 1] += 1
        break
      }

      if not right_paths.any(path => path.starts_with(route[..at + 1])) {
        wrong[step.question - 1] += 1
        break
      }
    }
  }

  expect counts(key, cases) == List.filled_by(6, i => (wrong[i], stuck[i], reached[i]))
}
