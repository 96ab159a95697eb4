// The first screen, which lists the user's trials.
import icons { Icon }
import router
import widgets/dialog
import ../../src/trials { Summary }
import ./layout { Field, Shell }

view HomeScreen() at "/" in Shell {
  live my_trials = await Server.trials.mine()
  var is_creating = false

  <main class="flow">
    <header>
      <h1>"Your trials"</h1>
      <button class="primary" on.click={@is_creating = true}>
        <Icon name={icons.plus}/>
        "New trial"
      </button>
    </header>
    if @my_trials.is_empty() {
      <p class="empty">
        "To test a key of your own, start a new trial. To volunteer, open the invitation link that a key's author has sent you."
      </p>
    }
    <ul class="trial-cards">
      for trial in @my_trials { <TrialCard trial={trial}/> }
    </ul>
    if @is_creating { <NewTrialDialog on.close={@is_creating = false}/> }
  </main>
}

view TrialCard(trial: Summary) {
  <li class="trial-card card stack">
    <h3><a href="/trials/{trial.id}">{trial.details.title}</a></h3>
  </li>
}

view NewTrialDialog(on.close) {
  <dialog.Dialog aria-label="Start a trial" on.close={on.close()}>
    <h2>"Start a trial"</h2>
    <form
      on.submit={
        id = await Server.trials.create(form)
        router.push("/trials/{id}")
      }
    >
      <Field label="Title" name="title" placeholder="Carabus of the Pennines" required autofocus/>
      <footer>
        <button type="button" on.click={on.close()}>"Cancel"</button>
        <button class="primary">"Create trial"</button>
      </footer>
    </form>
  </dialog.Dialog>
}
