import ../../share/keys { forked_key, question_to }

test "each fork is midway between its two branches" {
  tree = lay_out(forked_key())
  expect tree.tips.map(tip => tip.at.column) == [2, 2, 2, 3, 3]
  expect tree.forks.map(fork => (fork.number, fork.at.column, fork.at.row))
    == [(1, 0, 1.625), (2, 1, 0.5), (3, 1, 2.75), (4, 2, 3.5)]
}

test "a question that two leads go to is drawn once" {
  tree = lay_out(Key {
    questions: [
      question_to(:question(2), :question(3)),
      question_to(:species("A"), :question(3)),
      question_to(:species("B"), :species("C")),
    ],
  })

  expect tree.forks.size == 3
  expect tree.tips.map(tip => tip.target)
    == [:species("A"), :species("B"), :species("C"), :question(3)]
}

test "the deepest key that there can be is laid out" {
  questions = List.filled_by(300, i => {
    question_to(:species("A"), if i < 299 { :question(i + 2) } else { :species("B") })
  })

  expect lay_out(Key { questions }).last_column() == 300
}
