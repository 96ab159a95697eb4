// How testing is going, as far as the author may know before she closes the trial.
import widgets/dialog
import ../../src/beetles { Beetle }
import ../../src/stages
import ../../src/trials { Summary }
import ../../src/volunteers
import ./rates { Bar }

pub view Progress(trial: Summary) {
  live all_beetles = Server.beetles.list(trial.id)
  live roster = Server.volunteers.roster(trial.id)

  if @all_beetles is some(all_beetles) and @roster is some(roster) {
    identified = all_beetles.count(beetle => beetle.attempt_count > 0)
    started = roster.volunteers.count(volunteer => volunteer.attempt_count > 0)
    <dl class="stats">
      <div><dt>"Paths sent"</dt><dd>"{trial.attempt_count}"</dd></div>
      <Share label="Beetles identified" count={identified} total={all_beetles.size}/>
      <Share label="Volunteers who have begun" count={started} total={roster.volunteers.size}/>
    </dl>
    <ClosingCard trial={trial} waiting={all_beetles.filter(beetle => beetle.attempt_count == 0)}/>
  } else {
    <div class="skeleton" style.height="16rem"></div>
  }
}

view Share(label: Str, count: Int, total: Int) {
  <div>
    <dt>{label}</dt>
    <dd>
      "{count} of {total}" <Bar count={count} total={total} style.--bar-color="var(--primary)"/>
    </dd>
  </div>
}

view ClosingCard(trial: Summary, waiting: [Beetle]) {
  action close() {
    skip if running

    sent = trial.attempt_count.with_noun("path", "paths")
    detail = "You have {sent}, and no more can be sent. Every volunteer will see the true species, so it can't be reopened."
    if await dialog.confirm("Close the trial?", detail, accept: "Close and reveal") {
      await Server.stages.close(trial.id)
    }
  }

  <div class="card stack">
    <h2>"Testing is under way"</h2>
    <p>"The paths stay sealed, even from you, until you close the trial."</p>
    if not waiting.is_empty() {
      <p class="waiting muted">"Nobody has identified {list_of(waiting)}."</p>
    }
    <div><button class="primary" on.click={close()}>"Close the trial"</button></div>
  </div>
}

const most_listed = 12

fn list_of(waiting: [Beetle]) -> Text {
  listed = waiting[..min(most_listed, waiting.size)].map(describe).join(", ")
  if waiting.size > most_listed { "{listed} or {waiting.size - most_listed} more" } else { listed }
}

fn describe(beetle: Beetle) -> Text {
  if beetle.holder is some(name) {
    "No. {beetle.number} (with {name})"
  } else {
    "No. {beetle.number}"
  }
}
