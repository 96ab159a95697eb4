pub fn question_to(a: Target, b: Target) -> Question {
  Question { a: Lead { wording: "Spotted", target: a }, b: Lead { wording: "Plain", target: b } }
}

// 1 goes to 2 or 3. 2 ends at A or B. 3 ends at C, or goes to 4, which ends at D or at A again.
pub fn forked_key() -> Key {
  Key {
    questions: [
      question_to(:question(2), :question(3)),
      question_to(:species("A"), :species("B")),
      question_to(:species("C"), :question(4)),
      question_to(:species("D"), :species("A")),
    ],
  }
}

expect forked_key().species() == ["A", "B", "C", "D"]
expect forked_key().questions_leading_to(:species("A")) == [2, 4]
expect forked_key().question(each(-1, 0, 5)) is none
expect forked_key().question(4)?.a.target == :species("D")

expect question_to(:question(3), :undecided).goes_on_from(2)
expect not question_to(:undecided, :question(each(1, 2))).goes_on_from(2)

expect tidy("  Carabus\u{a0}  gue\u{301}rini\n") == "Carabus guérini"
expect tidy("Ama\u{ad}ra\tae\u{1f}nea\u{200b}") == "Amara aenea"
expect tidy("کفش\u{200c}دوزک") == "کفش\u{200c}دوزک"
