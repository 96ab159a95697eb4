// The whole key as a tree, which picks out the leads that were wrongly taken and the questions
// where people got stuck.
import ../../share/findings { QuestionResult }
import ../../share/keys { Key }
import ./key_layout { Branch, Fork, Point, Tip }
import ./rates { percent }

const row_height = 44.0
const margin = 24
const letter_width = 9

pub view KeyMap(id: Str, current_key: Key, results: [QuestionResult]) {
  live tree = key_layout.lay_out(current_key)
  live spacing = (780 / max(1, @tree.last_column())).clamp(104, 200)
  live longest_name = max(20, current_key.species().map(name => name.char_count()).max() else 0)

  <div class="card key-map" tabindex="0" role="group" aria-label="Map of the key">
    <svg
      width={margin + @tree.last_column() * @spacing + (@longest_name + 2) * letter_width}
      height={F64(@tree.tips.size) * row_height}
    >
      for branch in @tree.branches key branch.step.label() {
        <BranchLine branch={branch} result={results[branch.step.question - 1]} spacing={@spacing}/>
      }
      for index, tip in @tree.tips key index { <TipName tip={tip} spacing={@spacing}/> }
      for fork in @tree.forks key fork.number {
        <ForkMark id={id} fork={fork} result={results[fork.number - 1]} spacing={@spacing}/>
      }
    </svg>
  </div>
}

fn x_of(point: Point, spacing: Int) -> Int { margin + point.column * spacing }
fn y_of(point: Point) -> F64 { (point.row + 0.5) * row_height }

view BranchLine(branch: Branch, result: QuestionResult, spacing: Int) {
  wrong = result.wrong_by(branch.step.side)
  (left, right, y) = (x_of(branch.from, spacing), x_of(branch.to, spacing), y_of(branch.to))

  <g class="branch" class.misleads={wrong > 0}>
    <path d="M {left} {y_of(branch.from)} V {y} H {right}"/>
    <text x={left + 16} y={if branch.step.side is :a { y - 6.0 } else { y + 14.0 }}>
      if wrong > 0 { "{branch.step.side.name}: {wrong} wrong" } else { {branch.step.side.name} }
    </text>
  </g>
}

view TipName(tip: Tip, spacing: Int) {
  <text class="tip" x={x_of(tip.at, spacing) + 8} y={y_of(tip.at) + 5.0}>
    match tip.target {
      :species(name) => <tspan class="species">{name}</tspan>
      :question(number) => "On to question {number}"
      :undecided => {}
    }
  </text>
}

view ForkMark(id: Str, fork: Fork, result: QuestionResult, spacing: Int) {
  (x, y) = (x_of(fork.at, spacing), y_of(fork.at))
  also_stuck = if result.stuck > 0 { ", and {result.stuck} got stuck" } else { "" }

  // Without the group, this link would be an HTML one, and its shapes wouldn't be drawn.
  <g>
    <a
      href="/trials/{id}/results/questions/{fork.number}"
      class="fork"
      class.misleads={result.blamed() > 0}
      class.untested={result.reached == 0}
      aria-label="Question {fork.number}: {result.wrong} of {result.reached} went wrong{also_stuck}"
    >
      <circle cx={x} cy={y} r="14"/>
      <text class="fork-number" x={x} y={y + 4.5}>"{fork.number}"</text>
      if result.blamed() > 0 {
        <text class="fork-rate" x={x + 20} y={if result.stuck > 0 { y - 2.0 } else { y + 4.5 }}>
          {percent(result.blamed(), result.reached)}
        </text>
      }
      if result.stuck > 0 {
        <text class="fork-stuck" x={x + 20} y={y + 11.0}>"{result.stuck} stuck"</text>
      }
    </a>
  </g>
}
