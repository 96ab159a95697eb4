// A trial's key, which its author can edit while it's a draft.
import calls
import icons { Icon }
import widgets/dialog
import ../../share/key_checks
import ../../share/keys { Key, Question }
import ../../src/figures { ListedFigure }
import ../../src/key_edits { QuestionId }
import ./couplet { Couplet }
import ./figure_views { Plates }
import ./key_forms { KeyTextDialog, NewQuestionForm, QuestionEditor }
import ./layout { IconButton, Shell }
import ./trial_page { TrialPage }
import ../../src/trials

view KeyScreen(id: Text) at "/trials/{id}/key" in Shell {
  live trial = await Server.trials.one(id)
  live current = await Server.key_edits.with_ids(id)
  live all_figures = await Server.figures.list(id)

  <TrialPage trial={@trial} section={:key}>
    if @trial.stage is :draft {
      <DraftKey
        id={id}
        current={@current.key}
        question_ids={@current.question_ids}
        all_figures={@all_figures}
      />
    } else {
      <FrozenKey current={@current.key}/>
    }
    <Plates id={id} all_figures={@all_figures} is_draft={@trial.stage is :draft}/>
  </TrialPage>
}

view KeySize(current: Key) {
  questions = current.questions.size.with_noun("question", "questions")

  <h2>"{questions}, {current.species().size} species"</h2>
}

view FrozenKey(current: Key) {
  <header>
    <hgroup>
      <KeySize current={current}/>
      <p>"The key was frozen when testing started."</p>
    </hgroup>
    <button class="screen-only" on.click={Window.print()}>
      <Icon name={icons.printer}/>"Print"
    </button>
  </header>
  <ol class="questions">
    for index, question in current.questions key index {
      <li><Couplet number={index + 1} question={question}/></li>
    }
  </ol>
}

view DraftKey(id: Str, current: Key, question_ids: [QuestionId], all_figures: [ListedFigure]) {
  live decision = calls.deciding_on(current)
  live problems = key_checks.problems(current)
  var is_editing_text = false

  // Several questions can be open, so that opening one doesn't throw away the edit of another.
  // An editor closes when its id leaves the key, and the page then quotes what was typed.
  var open_ids = List<QuestionId>()

  action insert(number: Int) {
    skip if running

    inserted = await Server.key_edits.insert_question(id, @decision.seen, number)
    @open_ids = [inserted]
  }

  action remove(number: Int) {
    skip if running

    detail = "The questions after it will be renumbered."
    if await dialog.confirm("Remove question {number}?", detail, "Remove", is_destructive: true) {
      await Server.key_edits.remove_question(id, @decision.seen, number)
      @open_ids = []
    }
  }

  <header>
    <KeySize current={current}/>
    <button on.click={@is_editing_text = true}>
      <Icon name={icons.clipboard_paste}/>
      if current.questions.is_empty() { "Paste a key" } else { "Edit as text" }
    </button>
  </header>
  if current.questions.is_empty() {
    <p class="muted">
      "Paste the key from your manuscript, or type it below. Each question has two leads, and each lead goes to a later question or names a species."
    </p>
  } else {
    <ol class="questions" tabindex="-1">
      for index, question in current.questions key index {
        (number, question_id) = (index + 1, question_ids[index])
        <li>
          if @open_ids.has(question_id) {
            <QuestionEditor
              id={id}
              opened={question_id}
              question={question}
              on.close={@open_ids.retain(other => other != question_id)}
            />
          } else {
            <Couplet number={number} question={question} draft_figures={all_figures}/>
            <QuestionButtons
              number={number}
              on.edit={@open_ids.push(question_id)}
              on.insert={insert(number)}
              on.remove={remove(number)}
            />
            for problem in @problems.filter(it => it.question() == number) key problem.message() {
              <p class="problem warning">{problem.message()}</p>
            }
          }
        </li>
      }
    </ol>
    for problem in @problems.filter(it => it.question() is none) key problem.message() {
      <p class="problem alert warning">{problem.message()}</p>
    }
  }
  <NewQuestionForm id={id} number={current.questions.size + 1}/>
  if @is_editing_text {
    <KeyTextDialog id={id} current={current} on.close={@is_editing_text = false}/>
  }
}

view QuestionButtons(number: Int, on.edit, on.insert, on.remove) {
  <div class="question-buttons">
    <IconButton label="Edit question {number}" on.click={on.edit()}>
      <Icon name={icons.pencil}/>
    </IconButton>
    <IconButton label="Insert a question before {number}" on.click={on.insert()}>
      <Icon name={icons.between_horizontal_start}/>
    </IconButton>
    <IconButton label="Remove question {number}" on.click={on.remove()}>
      <Icon name={icons.trash_2}/>
    </IconButton>
  </div>
}
