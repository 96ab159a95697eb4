// Attempts as they're shown after closing, each with its path and its first wrong turn.
import icons { Icon }
import ../../share/keys { Key }
import ../../share/paths { Step }
import ../../src/results { MarkedAttempt }
import ./trail { Trail }

pub view MarkedAttempts(id: Str, current_key: Key, shown: [MarkedAttempt]) {
  <ul class="attempts">
    for index, attempt in shown key index {
      <li class="card"><AttemptCard id={id} current_key={current_key} attempt={attempt}/></li>
    }
  </ul>
}

view AttemptCard(id: Str, current_key: Key, attempt: MarkedAttempt) {
  <div class="row">
    if attempt.wrong_turn is none {
      <Icon name={icons.circle_check} class="success"/>
      <p class="verdict"><i class="species">{attempt.species}</i> ", correctly named"</p>
    } else {
      <Icon name={icons.circle_x} class="astray"/>
      <p class="verdict">
        <i class="species">{attempt.species}</i>
        " taken for "
        <i class="species">{attempt.named}</i>
      </p>
    }
    <p class="source muted end">
      "{attempt.volunteer} · "
      <a href="/trials/{id}/results/beetles/{attempt.beetle}">"No. {attempt.beetle}"</a>
    </p>
  </div>
  if not attempt.note.is_blank() { <blockquote class="written">"“{attempt.note}”"</blockquote> }
  <details>
    <summary>
      <span class="steps">
        for step in attempt.steps key step.question {
          <span class="step step-{standing(attempt, step).name}">
            {step.label()}
            if step.is_unsure { "?" }
          </span>
        }
        if attempt.wrong_turn is some(turn) {
          <span class="muted">"First wrong turn at {turn.label()}"</span>
        }
      </span>
    </summary>
    <Trail current_key={current_key} steps={attempt.steps}>
      view after(at) {
        match standing(attempt, attempt.steps[at]) {
          :right => {}
          :wrong => <span class="badge danger">"Wrong turn"</span>
          :lost => <span class="muted">"Not counted"</span>
        }
      }
    </Trail>
  </details>
}

type Standing = right | wrong | lost

// A path's questions are in rising order, since leads only go forward.
fn standing(attempt: MarkedAttempt, step: Step) -> Standing {
  turn = attempt.wrong_turn else return :right
  if step.question < turn.question { :right } else if step == turn { :wrong } else { :lost }
}
