// The author's last look at her key's species, before she freezes it.
import calls
import extra/data_table { Query }
import widgets/dialog
import ../../share/key_text
import ../../share/keys { Key, max_questions }
import ../../src/beetles { Beetle }
import ../../src/stages
import ./species_list { ListedSpecies }

// The list and the decision both come from `current_key`, so no other key can be frozen.
pub view StartDialog(id: Str, current_key: Key, all_beetles: [Beetle], on.close) {
  live decision = calls.deciding_on(current_key)
  live listed = species_list.make(current_key, all_beetles.map(beetle => beetle.species))
  var first_key = current_key

  <dialog.Dialog class="start" aria-label="Start testing?" on.close={on.close()}>
    <h2>"Start testing?"</h2>
    if current_key == @first_key {
      <p class="muted">
        "This freezes the key for good. Check its species first, since a slip in a name, or in a question's number, counts as one."
      </p>
    } else {
      <p class="alert warning" role="alert">"The key has changed, so check this new list."</p>
    }
    <p class="total">
      "{@listed.size} species, {@listed.count(it => it.beetle_count == 0)} with no beetle"
    </p>

    // A new list starts again at its top.
    <SpeciesTable key={key_text.write(current_key)} listed={@listed}/>
    <form on.submit={await Server.stages.start_testing(id, @decision.seen)}>
      <footer>
        <button type="button" on.click={on.close()}>"Go back"</button>
        <button class="primary">"Freeze key and start"</button>
      </footer>
    </form>
  </dialog.Dialog>
}

view SpeciesTable(listed: List<ListedSpecies>) {
  live columns = [
    data_table.column("name", "Species", sortable: false, cell_class: "wrap"),
    data_table.column("leads", "Leads", sortable: false, width: 130, cell_class: "wrap"),
    data_table.column("beetle_count", "Beetles", sortable: false, width: 120),
  ]

  // One page has them all, even if every lead names another.
  live table =
    data_table.table(listed, it => it.name, @columns, Query { page_size: 2 * max_questions })

  <data_table.Table class="species-list" table={@table} label="The key's species">
    view cell(species, field) {
      match field {
        "name" => <i class="species">{species.name}</i>
        "leads" => "{species.leads}"
        else => if species.beetle_count == 0 {
          <span class="badge warning">"No beetle"</span>
        } else {
          "{species.beetle_count.with_noun("beetle", "beetles")}"
        }
      }
    }
  </data_table.Table>
}
