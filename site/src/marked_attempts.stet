// Attempts as they're shown after closing, each with its path, its first wrong turn and its stop.
import icons { Icon }
import ../../share/keys { Key }
import ../../share/paths { Step }
import ../../src/results { MarkedAttempt }
import ./trail { Trail }

pub view MarkedAttempts(id: Str, current_key: Key, shown: [MarkedAttempt]) {
  <ul class="attempts">
    for index, attempt in shown key index {
      <li class="card"><AttemptCard id={id} current_key={current_key} attempt={attempt}/></li>
    }
  </ul>
}

view AttemptCard(id: Str, current_key: Key, attempt: MarkedAttempt) {
  <div class="row">
    match attempt.outcome {
      :correct => <Icon name={icons.circle_check} class="success"/>
      :astray(_) => <Icon name={icons.circle_x} class="astray"/>
      :stuck(_) => <Icon name={icons.circle_pause} class="warning"/>
    }
    <p class="verdict">
      <i class="species">{attempt.species}</i>
      match attempt.outcome {
        :correct => ", correctly named"
        :astray(_) => {
          if attempt.named is some(named) { " taken for " <i class="species">{named}</i> }
          if attempt.stop is some(stop) {
            ", already astray when it stopped at question {stop.question}"
          }
        }
        :stuck(stop) => ", stuck at question {stop.question}"
      }
    </p>
    <p class="source muted end">
      "{attempt.volunteer} · "
      <a href="/trials/{id}/results/beetles/{attempt.beetle}">"No. {attempt.beetle}"</a>
    </p>
  </div>
  if attempt.stop is some(stop) { <p class="reason">"Reason: {stop.reason.label}"</p> }
  if not attempt.note.is_blank() { <blockquote class="written">"“{attempt.note}”"</blockquote> }
  if not attempt.steps.is_empty() {
    <MarkedSteps current_key={current_key} attempt={attempt}/>
  }
}

view MarkedSteps(current_key: Key, attempt: MarkedAttempt) {
  <details>
    <summary>
      <span class="steps">
        for step in attempt.steps key step.question {
          <span class="step step-{standing(attempt, step).name}">
            {step.label()}
            if step.is_unsure { "?" }
          </span>
        }
        if attempt.outcome is :astray(turn) {
          <span class="muted">"First wrong turn at {turn.label()}"</span>
        }
      </span>
    </summary>
    <Trail current_key={current_key} steps={attempt.steps}>
      view after(at) {
        match standing(attempt, attempt.steps[at]) {
          :right => {}
          :wrong => <span class="badge danger">"Wrong turn"</span>
          :lost => <span class="muted">"Not counted"</span>
        }
      }
    </Trail>
  </details>
}

type Standing = right | wrong | lost

// A path's questions are in rising order, since leads only go forward.
fn standing(attempt: MarkedAttempt, step: Step) -> Standing {
  :astray(turn) = attempt.outcome else return :right
  if step.question < turn.question { :right } else if step == turn { :wrong } else { :lost }
}
