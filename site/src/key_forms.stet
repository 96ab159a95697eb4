// The forms that write a key.
import editing { Draft }
import widgets/dialog
import ../../share/key_text
import ../../share/keys { Key, Question, lead_label, tidy }
import ../../share/question_fields { LeadFields, QuestionFields }
import ../../src/key_edits { QuestionId }

pub view NewQuestionForm(id: Str, number: Int) {
  var draft = Draft<QuestionFields>.blank()

  <form
    class="card"
    edits={edit @draft}
    key={id}
    on.submit={
      await Server.key_edits.add_question(id, number, form)
      form.reset()
      Window.focus("new-lead")
    }
  >
    <LeadInputs label={lead_label(number, :a)} lead={edit @draft.a} id="new-lead"/>
    <LeadInputs label={lead_label(number, :b)} lead={edit @draft.b}/>
    <footer><button class="primary">"Add question {number}"</button></footer>
  </form>
}

pub view QuestionEditor(id: Str, opened: QuestionId, question: Question, on.close) {
  var draft = Draft.of(QuestionFields(question))

  <form
    edits={edit @draft}
    key={(id, opened.number, opened.generation)}
    on.submit={
      await Server.key_edits.update_question(id, opened, form)
      on.close()
    }
  >
    <LeadInputs label={lead_label(opened.number, :a)} lead={edit @draft.a} autofocus/>
    <LeadInputs label={lead_label(opened.number, :b)} lead={edit @draft.b}/>
    <footer>
      <button type="button" on.click={on.close()}>"Cancel"</button>
      <button class="primary">"Save"</button>
    </footer>
  </form>
}

view LeadInputs(label: Str, edit lead: Draft<LeadFields>, ...textarea) {
  <div class="lead-inputs">
    <b>{label}</b>
    <div>
      <textarea
        aria-label="Lead {label}"
        placeholder="What the beetle looks like"
        rows="1"
        value={edit @lead.wording}
        required
        ...
      ></textarea>
    </div>
    <div>
      <input
        aria-label="Where {label} goes"
        placeholder="Question number, or species"
        value={edit @lead.target}
      />
    </div>
  </div>
}

pub view KeyTextDialog(id: Str, current: Key, on.close) {
  var draft = Draft.of(key_text.write(current))

  // Escape, or a click just outside the dialog, may be a slip.
  action dismiss() {
    skip if running

    if @draft.text() == key_text.write(current) { return on.close() }
    if await dialog.confirm(
      "Discard your changes?",
      accept: "Discard",
      decline: "Keep editing",
      is_destructive: true,
    ) {
      await on.close()
    }
  }

  action use_example() {
    skip if running

    typed = tidy(@draft.text())
    if typed.is_empty() or typed == tidy(key_text.example) { return @draft.set(key_text.example) }
    if await dialog.confirm(
      "Replace your text with the example?",
      accept: "Replace",
      decline: "Keep my text",
      is_destructive: true,
    ) {
      @draft.set(key_text.example)
    }
  }

  <dialog.Dialog class="key-text" aria-label="The key as text" on.close={dismiss()}>
    <h2>"The key as text"</h2>
    <form
      edits={edit @draft}
      key={id}
      on.submit={
        await Server.key_edits.set_text(id, form)
        on.close()
      }
    >
      <p class="muted">
        "Give each lead one line: its number, its wording, a row of dots or an arrow, and then the next question's number or a species. A second lead may begin with a dash."
      </p>
      <div>
        <textarea
          aria-label="Key"
          placeholder="1a. Elytra hairy ..... 2\n1b. Elytra bare ..... Harpalus affinis"
          spellcheck="false"
          value={edit @draft}
          autofocus
        ></textarea>
      </div>
      <footer>
        if current.questions.is_empty() {
          <button type="button" class="ghost" on.click={use_example()}>"Use an example"</button>
        }
        <button type="button" on.click={on.close()}>"Cancel"</button>
        <button class="primary">"Save key"</button>
      </footer>
    </form>
  </dialog.Dialog>
}
