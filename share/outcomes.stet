// How an attempt turned out.
import ./paths { Step, Stop }

// An attempt that stops after a wrong turn is astray, and not stuck.
pub type Outcome = correct | astray(wrong_turn: Step) | stuck(Stop)

pub fn Outcome.wrong_turn(self) -> Step? {
  if self is :astray(turn) { turn } else { none }
}

pub fn Outcome.went_astray_at(self, number: Int) -> Bool {
  self is :astray(turn) and turn.question == number
}

pub fn Outcome.is_stuck_at(self, number: Int) -> Bool {
  self is :stuck(stop) and stop.question == number
}

pub fn Outcome.blames(self, number: Int) -> Bool { @went_astray_at(number) or @is_stuck_at(number) }
