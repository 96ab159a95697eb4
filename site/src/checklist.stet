// What the author has to do before testing can start.
import calls
import icons { Icon }
import widgets/dialog
import ../../share/keys { Key }
import ../../src/key_edits
import ../../src/stages { Obstacles }
import ../../src/trials { Summary }

pub view Checklist(trial: Summary) {
  live current_key = Server.key_edits.current(trial.id)
  live obstacles = Server.stages.obstacles(trial.id)

  if @current_key is some(current_key) and @obstacles is some(obstacles) {
    <ChecklistCard trial={trial} current_key={current_key} obstacles={obstacles}/>
  } else {
    <div class="skeleton" style.height="18rem"></div>
  }
}

view ChecklistCard(trial: Summary, current_key: Key, obstacles: Obstacles) {
  live decision = calls.deciding_on(current_key)
  live is_ready = obstacles.in_key.is_empty() and obstacles.in_beetles.is_empty()
  live no_volunteers: List<Text> = if trial.volunteer_count == 0 {
    ["Nobody has joined yet. They can also join later."]
  } else {
    []
  }

  action start() {
    skip if running

    detail = "This freezes the key for good, so read it through once more."
    if await dialog.confirm("Start testing?", detail, accept: "Freeze key and start") {
      await Server.stages.start_testing(trial.id, @decision.seen)
    }
  }

  <div class="card stack">
    <h2>"Before testing starts"</h2>
    <ol class="checklist">
      <Task
        title="Write the key"
        link="/trials/{trial.id}/key"
        done={current_key.questions.size.with_noun("question", "questions")}
        left={obstacles.in_key}
      />
      <Task
        title="Record the beetles"
        link="/trials/{trial.id}/beetles"
        done={trial.beetle_count.with_noun("beetle", "beetles")}
        left={obstacles.in_beetles}
      />
      <Task
        title="Invite volunteers"
        link="/trials/{trial.id}/volunteers"
        done={trial.volunteer_count.with_noun("volunteer", "volunteers")}
        left={@no_volunteers}
      />
    </ol>
    <div>
      <button class="primary" disabled={not @is_ready} on.click={start()}>"Start testing"</button>
    </div>
  </div>
}

view Task(title: Str, link: Href, done: Str, left: [Text]) {
  <li>
    if left.is_empty() {
      <Icon name={icons.circle_check} class="success"/>
    } else {
      <Icon name={icons.circle_dashed} class="muted"/>
    }
    <div>
      <a href={link}>{title}</a>
      <p class="muted">
        {left.first() else done}
        if left.size > 1 { " (And {left.size - 1} more.)" }
      </p>
    </div>
  </li>
}
