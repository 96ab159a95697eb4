// A trial's first screen.
import calls
import editing { Draft }
import icons { Icon }
import router
import widgets/dialog
import ../../src/trials { Summary }
import ../../src/volunteers { Terms }
import ./checklist { Checklist }
import ./layout { Field, Shell }
import ./progress { Progress }
import ./tray { Tray }
import ./trial_page { TrialPage }
import ./wrap_up { AuthorWrapUp, VolunteerWrapUp }

view OverviewScreen(id: Text) at "/trials/{id}" in Shell {
  live trial = await Server.trials.one(id)

  <TrialPage trial={@trial} section={:overview}>
    if @trial.is_author {
      <AuthorOverview trial={@trial}/>
    } else {
      <VolunteerOverview trial={@trial}/>
    }
  </TrialPage>
}

view VolunteerOverview(trial: Summary) {
  if trial.stage is not :closed and not trial.details.instructions.is_blank() {
    <p class="written">{trial.details.instructions}</p>
  }
  match trial.stage {
    :draft => <p class="empty">
      "You're in. The beetles will be listed here once {trial.author} starts testing."
    </p>
    :testing => <Tray trial={trial}/>
    :closed => <VolunteerWrapUp trial={trial}/>
  }
  <LeaveTrial trial={trial}/>
}

view LeaveTrial(trial: Summary) {
  action leave() {
    skip if running

    // The question gives these terms, so only a change after it's asked should stop them.
    terms = Terms { path_count: trial.attempt_count, is_for_good: trial.stage is :closed }
    detail = describe(terms)
    if await dialog.confirm("Leave this trial?", detail, accept: "Leave", is_destructive: true) {
      // allow(unchecked-edit): they're the terms in the question, which no refresh changes.
      await Server.volunteers.leave(trial.id, calls.Seen.of(terms))
      router.replace("/")
    }
  }

  if trial.stage is :closed and trial.attempt_count > 0 {
    <p class="muted">"This trial's results include your paths, so you can't leave it."</p>
  } else {
    <div class="row">
      <button class="ghost end" on.click={leave()}>
        <Icon name={icons.log_out}/>"Leave this trial"
      </button>
    </div>
  }
}

fn describe(terms: Terms) -> Text {
  way_back = if terms.is_for_good {
    "It has closed, so you can't come back, or see its results again."
  } else {
    "You can come back by the invitation link, for as long as it works."
  }

  if terms.path_count == 0 { return way_back }
  "This discards your {terms.path_count.with_noun("path", "paths")}, notes and all. {way_back}"
}

view AuthorOverview(trial: Summary) {
  match trial.stage {
    :draft => <Checklist trial={trial}/>
    :testing => <Progress trial={trial}/>
    :closed => <AuthorWrapUp trial={trial}/>
  }
  <Instructions trial={trial}/>
  if trial.stage is :draft { <DeleteDraft trial={trial}/> }
}

view Instructions(trial: Summary) {
  var is_editing = false

  <section>
    <header>
      <h2>"Instructions for volunteers"</h2>
      if not @is_editing {
        <button aria-label="Edit title and instructions" on.click={@is_editing = true}>
          "Edit"
        </button>
      }
    </header>
    if @is_editing {
      <DetailsForm trial={trial} on.close={@is_editing = false}/>
    } else if trial.details.instructions.is_blank() {
      <p class="muted">
        "Say what magnification they'll need, and when you'd like the beetles back."
      </p>
    } else {
      <p class="written">{trial.details.instructions}</p>
    }
  </section>
}

view DetailsForm(trial: Summary, on.close) {
  var draft = Draft.of(trial.details)

  <form
    edits={edit @draft}
    key={trial.id}
    on.submit={
      await Server.trials.describe(trial.id, form)
      on.close()
    }
  >
    <Field label="Title" value={edit @draft.title} required/>
    <div>
      <label>
        "Instructions" <textarea rows="4" value={edit @draft.instructions} autofocus></textarea>
      </label>
    </div>
    <footer>
      <button type="button" on.click={on.close()}>"Cancel"</button>
      <button class="primary">"Save"</button>
    </footer>
  </form>
}

view DeleteDraft(trial: Summary) {
  live decision = calls.deciding_on(trial)

  action delete() {
    skip if running

    detail = "Its key and its list of beetles will be gone for good."
    if await dialog.confirm("Delete this draft?", detail, accept: "Delete", is_destructive: true) {
      await Server.trials.delete(@decision.seen)
      router.replace("/")
    }
  }

  <div class="row">
    <button class="ghost end" on.click={delete()}>
      <Icon name={icons.trash_2}/>"Delete this draft"
    </button>
  </div>
}
