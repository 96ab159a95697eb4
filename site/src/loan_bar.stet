// Lends the beetles that are ticked in the author's list, or takes them back.
import ../../src/loans
import ../../src/volunteers { Volunteer }

pub view LoanBar(id: Str, numbers: List<Int>, everyone: [Volunteer], on.done) {
  <form
    class="row loan-bar"
    on.submit={
      await Server.loans.lend(id, numbers, form)
      on.done()
    }
  >
    <p class="muted">
      if numbers.is_empty() { "Tick beetles to record a loan." } else { "{numbers.size} ticked" }
    </p>
    <select name="volunteer_id" aria-label="Lend to" disabled={numbers.is_empty()} required>
      <option value="">"Lend to…"</option>
      for volunteer in everyone { <option value={volunteer.id}>{volunteer.name}</option> }
    </select>
    <button disabled={numbers.is_empty()}>"Lend"</button>
    <button
      type="button"
      class="ghost"
      disabled={numbers.is_empty()}
      on.click={
        await Server.loans.take_back(id, numbers)
        on.done()
      }
    >
      "Mark as returned"
    </button>
  </form>
}
