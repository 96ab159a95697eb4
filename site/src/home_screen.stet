// The first screen, which lists the user's trials.
import icons { Icon }
import router
import widgets/dialog
import ../../src/trials { Summary }
import ./layout { Field, Shell }
import ./trial_page { StageBadge }

view HomeScreen() at "/" in Shell {
  live my_trials = await Server.trials.mine()
  var is_creating = false

  <main class="flow">
    <header>
      <h1>"Your trials"</h1>
      <button class="primary" on.click={@is_creating = true}>
        <Icon name={icons.plus}/>
        "New trial"
      </button>
    </header>
    if @my_trials.is_empty() {
      <p class="empty">
        "To test a key of your own, start a new trial. To volunteer, open the invitation link that a key's author has sent you."
      </p>
    }
    <TrialGroup heading="Your keys" shown={@my_trials.filter(trial => trial.is_author)}/>
    <TrialGroup
      heading="Keys that you're testing"
      shown={@my_trials.filter(trial => not trial.is_author)}
    />
    if @is_creating { <NewTrialDialog on.close={@is_creating = false}/> }
  </main>
}

view TrialGroup(heading: Str, shown: [Summary]) {
  if not shown.is_empty() {
    <section>
      <h2>{heading}</h2>
      <ul class="trial-cards">
        for trial in shown { <TrialCard trial={trial}/> }
      </ul>
    </section>
  }
}

view TrialCard(trial: Summary) {
  <li class="trial-card card stack">
    <h3><a href="/trials/{trial.id}">{trial.details.title}</a></h3>
    <p class="muted">{progress(trial)}</p>
    <div><StageBadge stage={trial.stage}/></div>
  </li>
}

fn progress(trial: Summary) -> Text {
  if not trial.is_author {
    if trial.stage is :draft { return "By {trial.author}" }
    return "By {trial.author} · You've identified {trial.attempt_count} of {trial.beetle_count}"
  }

  counts = [
    trial.beetle_count.with_noun("beetle", "beetles"),
    trial.volunteer_count.with_noun("volunteer", "volunteers"),
    trial.attempt_count.with_noun("path", "paths"),
  ]

  counts.join(" · ")
}

view NewTrialDialog(on.close) {
  <dialog.Dialog aria-label="Start a trial" on.close={on.close()}>
    <h2>"Start a trial"</h2>
    <form
      on.submit={
        id = await Server.trials.create(form)
        router.push("/trials/{id}")
      }
    >
      <Field label="Title" name="title" placeholder="Carabus of the Pennines" required autofocus/>
      <footer>
        <button type="button" on.click={on.close()}>"Cancel"</button>
        <button class="primary">"Create trial"</button>
      </footer>
    </form>
  </dialog.Dialog>
}
