// The author's list of volunteers, and the link that invites more.
import browser
import calls
import icons { Icon }
import locale
import extra/data_table
import widgets/dialog
import widgets/toasts
import ../../src/trials { Summary }
import ../../src/volunteers { Volunteer }
import ./layout { IconButton, Shell }
import ./trial_page { TrialPage }

view VolunteersScreen(id: Text) at "/trials/{id}/volunteers" in Shell {
  live trial = await Server.trials.one(id)
  live roster = await Server.volunteers.roster(id)

  <TrialPage trial={@trial} section={:volunteers}>
    if @trial.stage is not :closed { <InvitationLink id={id} code={@roster.invitation_code}/> }
    if @roster.volunteers.is_empty() {
      <p class="empty">"Nobody has joined yet."</p>
    } else {
      <VolunteerTable trial={@trial} everyone={@roster.volunteers}/>
    }
  </TrialPage>
}

view InvitationLink(id: Str, code: Str) {
  var origin = ""
  live link = "{@origin}/join/{code}"

  // The server draws this view too, and only the browser knows the site's address.
  task find_origin { @origin = window.origin }

  action copy_link() {
    skip if running

    if await Clipboard.write(@link) {
      toasts.show("The link is copied.", kind: :success)
    } else {
      toasts.show("Select the link, and copy it by hand.", kind: :warning)
    }
  }

  action replace_link() {
    skip if running

    detail = "The old link will stop working. Those who have joined will stay."
    if await dialog.confirm("Replace the invitation link?", detail, accept: "Replace") {
      await Server.volunteers.replace_link(id)
    }
  }

  <div class="card stack">
    <h2>"Invite volunteers"</h2>
    <p class="muted">"Anyone who has this link can join, until the trial closes."</p>
    <div class="row">
      <input aria-label="Invitation link" value={@link} readonly style.flex="1 1 20rem"/>
      <button class="primary" on.click={copy_link()}><Icon name={icons.link}/>"Copy link"</button>
      <button class="ghost" on.click={replace_link()}>"Replace link"</button>
    </div>
  </div>
}

view VolunteerTable(trial: Summary, everyone: List<Volunteer>) {
  live columns = [
    data_table.column("name", "Volunteer"),
    data_table.column("joined_at", "Joined"),
    data_table.column("attempt_count", "Paths sent", width: 130),
    data_table.actions_column("Actions"),
  ]
  live table = data_table.table(everyone, it => it.id, @columns, default_sort: "name")

  <data_table.Table table={@table} label="Volunteers">
    view cell(volunteer, field) {
      match field {
        "name" => <b>{volunteer.name}</b>
        "joined_at" => "{locale.moment_date(volunteer.joined_at)}"
        "attempt_count" => "{volunteer.attempt_count}"
        else => {
          if trial.stage is not :closed { <RemoveButton id={trial.id} volunteer={volunteer}/> }
        }
      }
    }
  </data_table.Table>
  if @table.page_count > 1 { <data_table.Footer table={@table}/> }
}

view RemoveButton(id: Str, volunteer: Volunteer) {
  live decision = calls.deciding_on(volunteer)

  action remove() {
    skip if running

    var detail = "To keep them from joining again, replace the link too."
    if volunteer.attempt_count > 0 {
      detail = "This discards their {volunteer.attempt_count.with_noun("path", "paths")}. {detail}"
    }

    if await dialog.confirm("Remove {volunteer.name}?", detail, "Remove", is_destructive: true) {
      await Server.volunteers.remove(id, @decision.seen)
    }
  }

  <IconButton label="Remove {volunteer.name}" on.click={remove()}>
    <Icon name={icons.user_minus}/>
  </IconButton>
}
