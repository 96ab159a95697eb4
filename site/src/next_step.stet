// What the author has to do next, which depends on the trial's stage.
import calls
import icons { Icon }
import widgets/dialog
import ../../share/keys { Key }
import ../../src/stages { Obstacles }
import ../../src/trials { Summary }

pub view Checklist(trial: Summary, current_key: Key, obstacles: Obstacles) {
  live decision = calls.deciding_on(current_key)
  live is_ready = obstacles.in_key.is_empty() and obstacles.in_beetles.is_empty()
  live no_volunteers: List<Text> = if trial.volunteer_count == 0 {
    ["Nobody has joined yet. They can also join later."]
  } else {
    []
  }

  action start() {
    skip if running

    detail = "This freezes the key for good, so read it through once more."
    if await dialog.confirm("Start testing?", detail, accept: "Freeze key and start") {
      await Server.stages.start_testing(trial.id, @decision.seen)
    }
  }

  <div class="card stack">
    <h2>"Before testing starts"</h2>
    <ol class="checklist">
      <Task
        title="Write the key"
        link="/trials/{trial.id}/key"
        done={current_key.questions.size.with_noun("question", "questions")}
        left={obstacles.in_key}
      />
      <Task
        title="Record the beetles"
        link="/trials/{trial.id}/beetles"
        done={trial.beetle_count.with_noun("beetle", "beetles")}
        left={obstacles.in_beetles}
      />
      <Task
        title="Invite volunteers"
        link="/trials/{trial.id}/volunteers"
        done={trial.volunteer_count.with_noun("volunteer", "volunteers")}
        left={@no_volunteers}
      />
    </ol>
    <div>
      <button class="primary" disabled={not @is_ready} on.click={start()}>"Start testing"</button>
    </div>
  </div>
}

view Task(title: Str, link: Href, done: Str, left: [Text]) {
  <li>
    if left.is_empty() {
      <Icon name={icons.circle_check} class="success"/>
    } else {
      <Icon name={icons.circle_dashed} class="muted"/>
    }
    <div>
      <a href={link}>{title}</a>
      <p class="muted">
        {left.first() else done}
        if left.size > 1 { " There's {left.size - 1} more to mend." }
      </p>
    </div>
  </li>
}

pub view TestingCard(trial: Summary) {
  action close() {
    skip if running

    detail = "No more paths can be sent, and every volunteer will see the true species. It can't be reopened."
    if await dialog.confirm("Close the trial?", detail, accept: "Close and reveal") {
      await Server.stages.close(trial.id)
    }
  }

  <div class="card stack">
    <h2>"Testing is under way"</h2>
    <p class="muted">"The paths stay sealed, even from you, until you close the trial."</p>
    <div><button class="primary" on.click={close()}>"Close the trial"</button></div>
  </div>
}
