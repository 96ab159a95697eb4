// The author's list of beetles.
import calls
import editing { Draft }
import icons { Icon }
import extra/data_table
import widgets/dialog
import ../../share/keys { Species }
import ../../src/beetles { Beetle }
import ../../src/key_edits
import ../../src/trials { Summary }
import ../../src/volunteers
import ./layout { Field, IconButton, Shell }
import ./loan_bar { LoanBar }
import ./trial_page { TrialPage }

view BeetlesScreen(id: Text) at "/trials/{id}/beetles" in Shell {
  live trial = await Server.trials.one(id)
  live current_key = await Server.key_edits.current(id)
  live all_beetles = await Server.beetles.list(id)
  live names = @current_key.species()
  live untested = @names.filter(name => not @all_beetles.any(beetle => beetle.species == name))

  <TrialPage trial={@trial} section={:beetles}>
    if @names.is_empty() {
      <p class="empty">"Write the key first, so that there are species to choose from."</p>
    } else if @trial.stage is not :closed {
      <NewBeetleForm id={id} names={@names}/>
    }
    if not @all_beetles.is_empty() {
      <BeetleTable trial={@trial} all_beetles={@all_beetles} names={@names}/>
      if not @untested.is_empty() {
        <p class="untested muted">
          "No beetle yet for " <i class="species">{@untested.join(", ")}</i>
        </p>
      }
    }
  </TrialPage>
}

view NewBeetleForm(id: Str, names: [Species]) {
  <form
    class="card new-beetle"
    data-never-store=""
    on.submit={
      await Server.beetles.add(id, form)
      form.reset()
      Window.focus("beetle-number")
    }
  >
    <Field
      label="Number on its label"
      id="beetle-number"
      name="number"
      inputmode="numeric"
      required
    />
    <div>
      <label>
        "True species"
        <select name="species" required>
          <option value="">"Choose…"</option>
          for name in names { <option value={name}>{name}</option> }
        </select>
      </label>
    </div>
    <button class="primary">"Add beetle"</button>
    <p class="muted">
      "Only you see the species until the trial closes. Mix up the numbers, so that they give nothing away."
    </p>
  </form>
}

view BeetleTable(trial: Summary, all_beetles: List<Beetle>, names: [Species]) {
  live columns = [
    data_table.column("number", "Beetle", width: 110),
    data_table.column("species", "True species"),
    data_table.column("holder", "Lent to"),
    data_table.column("attempt_count", "Paths sent", width: 130),
    data_table.actions_column("Actions", width: 100),
  ]
  live table = data_table.table(
    all_beetles,
    it => "{it.number}",
    @columns,
    default_sort: "number",
    selectable: true,
  )
  live roster = Server.volunteers.roster(trial.id)

  <LoanBar
    id={trial.id}
    numbers={@table.selected_rows().map(beetle => beetle.number)}
    everyone={@roster?.volunteers else []}
    on.done={@table.clear_selection()}
  />
  <data_table.Table table={@table} label="Beetles">
    view cell(beetle, field) {
      match field {
        "number" => <b>"{beetle.number}"</b>
        "species" => {
          <i class="species">{beetle.species}</i>
          if not names.has(beetle.species) {
            " " <span class="badge danger">"Not in the key"</span>
          }
        }
        "holder" => <span class="holder">{beetle.holder else "—"}</span>
        "attempt_count" => "{beetle.attempt_count}"
        else => {
          if trial.stage is not :closed {
            <BeetleButtons id={trial.id} beetle={beetle} names={names}/>
          }
        }
      }
    }
  </data_table.Table>
  if @table.page_count > 1 { <data_table.Footer table={@table}/> }
}

view BeetleButtons(id: Str, beetle: Beetle, names: [Species]) {
  live decision = calls.deciding_on(beetle)
  var is_correcting = false

  action remove() {
    skip if running

    if await dialog.confirm(
      "Remove beetle {beetle.number}?",
      accept: "Remove",
      is_destructive: true,
    ) {
      await Server.beetles.remove(id, @decision.seen)
    }
  }

  <IconButton label="Correct beetle {beetle.number}" on.click={@is_correcting = true}>
    <Icon name={icons.pencil}/>
  </IconButton>
  <IconButton
    label="Remove beetle {beetle.number}"
    disabled={beetle.attempt_count > 0}
    on.click={remove()}
  >
    <Icon name={icons.trash_2}/>
  </IconButton>
  if @is_correcting {
    <CorrectionDialog id={id} beetle={beetle} names={names} on.close={@is_correcting = false}/>
  }
}

view CorrectionDialog(id: Str, beetle: Beetle, names: [Species], on.close) {
  var draft = Draft.of(beetle.species)

  <dialog.Dialog aria-label="Correct a beetle" on.close={on.close()}>
    <h2>"Beetle {beetle.number}"</h2>
    <form
      edits={edit @draft}
      key={beetle.number}
      data-never-store=""
      on.submit={
        await Server.beetles.correct(id, beetle.number, form)
        on.close()
      }
    >
      <label>
        "Its true species"
        <select value={edit @draft}>
          if not names.has(beetle.species) {
            <option value={beetle.species}>{beetle.species}</option>
          }
          for name in names { <option value={name}>{name}</option> }
        </select>
      </label>
      <footer>
        <button type="button" on.click={on.close()}>"Cancel"</button>
        <button class="primary">"Save"</button>
      </footer>
    </form>
  </dialog.Dialog>
}
