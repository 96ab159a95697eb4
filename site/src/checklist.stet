// What the author has to do before testing can start.
import icons { Icon }
import ../../share/keys { Key }
import ../../src/beetles { Beetle }
import ../../src/key_edits
import ../../src/stages { Obstacles }
import ../../src/trials { Summary }
import ./start_dialog { StartDialog }

pub view Checklist(trial: Summary) {
  live current_key = Server.key_edits.current(trial.id)
  live obstacles = Server.stages.obstacles(trial.id)
  live all_beetles = Server.beetles.list(trial.id)

  if @current_key is some(current_key)
      and @obstacles is some(obstacles)
      and @all_beetles is some(all_beetles) {
    <ChecklistCard
      trial={trial}
      current_key={current_key}
      obstacles={obstacles}
      all_beetles={all_beetles}
    />
  } else {
    <div class="skeleton" style.height="18rem"></div>
  }
}

view ChecklistCard(trial: Summary, current_key: Key, obstacles: Obstacles, all_beetles: [Beetle]) {
  var is_confirming = false
  live is_ready = obstacles.in_key.is_empty() and obstacles.in_beetles.is_empty()
  live no_volunteers: List<Text> = if trial.volunteer_count == 0 {
    ["Nobody has joined yet. They can also join later."]
  } else {
    []
  }

  <div class="card stack">
    <h2>"Before testing starts"</h2>
    <ol class="checklist">
      <Task
        title="Write the key"
        link="/trials/{trial.id}/key"
        done={current_key.questions.size.with_noun("question", "questions")}
        left={obstacles.in_key}
      />
      <Task
        title="Record the beetles"
        link="/trials/{trial.id}/beetles"
        done={trial.beetle_count.with_noun("beetle", "beetles")}
        left={obstacles.in_beetles}
      />
      <Task
        title="Invite volunteers"
        link="/trials/{trial.id}/volunteers"
        done={trial.volunteer_count.with_noun("volunteer", "volunteers")}
        left={@no_volunteers}
      />
    </ol>
    <div>
      <button class="primary" disabled={not @is_ready} on.click={@is_confirming = true}>
        "Start testing"
      </button>
    </div>
  </div>
  if @is_confirming {
    <StartDialog
      id={trial.id}
      current_key={current_key}
      all_beetles={all_beetles}
      on.close={@is_confirming = false}
    />
  }
}

view Task(title: Str, link: Href, done: Str, left: [Text]) {
  <li>
    if left.is_empty() {
      <Icon name={icons.circle_check} class="success"/>
    } else {
      <Icon name={icons.circle_dashed} class="muted"/>
    }
    <div>
      <a href={link}>{title}</a>
      <p class="muted">
        {left.first() else done}
        if left.size > 1 { " (And {left.size - 1} more.)" }
      </p>
    </div>
  </li>
}
