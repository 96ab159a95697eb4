// The overview of a closed trial, for its author and for a volunteer.
import icons { Icon }
import router
import ../../src/key_edits
import ../../src/results
import ../../src/trials { Summary }
import ./marked_attempts { MarkedAttempts }

pub view AuthorWrapUp(trial: Summary) {
  action download() {
    skip if running

    sheet = await Server.results.spreadsheet(trial.id)
    Files.download(Files.from_bytes("{trial.details.title}.csv", "text/csv", sheet))
  }

  action revise() {
    skip if running

    id = await Server.trials.revise(trial.id)
    router.push("/trials/{id}/key")
  }

  <div class="columns">
    <div class="card stack">
      <h2>"The results are in"</h2>
      <p>"See which questions sent people astray, and which species they confused."</p>
      <div class="row">
        <a class="button primary" href="/trials/{trial.id}/results">"See the results"</a>
        <button on.click={download()}><Icon name={icons.download}/>"Download every path"</button>
      </div>
    </div>
    <div class="card stack">
      <h2>"Mend the key, and test it again"</h2>
      <p>
        "The new trial gets a copy of this key. Give its beetles new numbers, since these are now known."
      </p>
      <div>
        <button on.click={revise()}><Icon name={icons.copy_plus}/>"Start the next draft"</button>
      </div>
    </div>
  </div>
}

pub view VolunteerWrapUp(trial: Summary) {
  live current_key = Server.key_edits.current(trial.id)
  live mine = Server.results.marked(trial.id, :mine)

  if @current_key is some(current_key) and @mine is some(mine) {
    <header>
      <hgroup>
        <h2>"Your paths"</h2>
        <p class="score">
          if mine.is_empty() {
            "You didn't send any before the trial closed."
          } else {
            "The key took you to the right species in {mine.count(it => it.outcome is :correct)} of {mine.size}."
          }
        </p>
      </hgroup>
      <a class="button" href="/trials/{trial.id}/results">"See everyone's results"</a>
    </header>
    <MarkedAttempts id={trial.id} current_key={current_key} shown={mine}/>
  } else {
    <div class="skeleton" style.height="10rem"></div>
  }
}
