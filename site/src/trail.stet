// The leads that a volunteer took, in order.
import ../../share/keys { Key }
import ../../share/paths { Step }

// `after` draws whatever belongs at the end of a step's row, given the step's position.
pub view Trail(current_key: Key, steps: [Step], after: view(Int)) {
  <ol class="trail">
    for at, step in steps key step.question {
      <li>
        <b>{step.label()}</b>
        <span class="wording">
          {current_key.question(step.question)?.lead(step.side).wording else ""}
          if step.is_unsure { " " <span class="badge warning">"Unsure"</span> }
        </span>
        after(at)
      </li>
    }
  </ol>
}
