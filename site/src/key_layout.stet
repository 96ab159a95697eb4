// Lays a key out as a tree that grows to the right, with a row for each of its tips.
import ../../share/keys { Key, Target }
import ../../share/paths { Step }

pub data Point { column: Int, row: F64 }

// Where the key's branches rejoin, the later lead ends at a tip that names the question.
pub data Tip { at: Point, target: Target }
pub data Fork { at: Point, number: Int }
pub data Branch { step: Step, from: Point, to: Point }

pub data Tree { tips: List<Tip> = [], forks: List<Fork> = [], branches: List<Branch> = [] }

pub fn lay_out(key: Key) -> Tree {
  var tree = Tree {}
  _ = tree.place(key, :question(1), 0)
  tree.forks.sort_by(fork => fork.number)
  tree
}

pub fn Tree.last_column(self) -> Int { @tips.map(tip => tip.at.column).max() else 0 }

fn Tree.place(edit self, key: Key, target: Target, column: Int) -> Point {
  if target is :question(number) and not @forks.any(fork => fork.number == number) {
    return @place_fork(key, number, column)
  }

  at = Point { column, row: F64(@tips.size) }
  @tips.push(Tip { at, target })
  at
}

fn Tree.place_fork(edit self, key: Key, number: Int, column: Int) -> Point {
  (a, b) = (Step { question: number, side: :a }, Step { question: number, side: :b })
  upper = @place(key, a.target(key), column + 1)
  lower = @place(key, b.target(key), column + 1)
  at = Point { column, row: (upper.row + lower.row) / 2.0 }
  @forks.push(Fork { at, number })
  @branches.push(Branch { step: a, from: at, to: upper })
  @branches.push(Branch { step: b, from: at, to: lower })
  at
}
