// Where a volunteer works through the key, one question at a time, with a beetle in hand.
import calls
import icons { Icon }
import router
import widgets/dialog
import widgets/shortcuts { Command, KeyCaps }
import widgets/toasts
import ../../share/keys { Key, Question, Side, lead_label }
import ../../share/paths { Note, Reason, Step, Stop, ending }
import ../../src/attempts { Answer, CodedBeetle }
import ../../src/figures { ListedFigure }
import ../../src/key_edits
import ../../src/trials { Summary }
import ./citations { figures_beside }
import ./figure_views { Gallery }
import ./layout { Shell }
import ./trail { Trail }
import ./walk { Move, unsent_path }

view IdentifyScreen(id: Text, number: Int) at "/trials/{id}/identify/{number}" in Shell {
  live trial = await Server.trials.one(id)
  live current_key = await Server.key_edits.current(id)
  live all_figures = await Server.figures.list(id)
  live beetle = await Server.attempts.beetle(id, number)
  var is_unsure = false
  live path = unsent_path(
    id,
    number,
    @current_key,
    is_sent: @beetle.answer is not none,
    is_unsure: @is_unsure,
    on.set_unsure: @is_unsure = value,
  )

  <title>"Beetle {number} · {@trial.details.title}"</title>
  <Bench on.move={@path.make(value)}>
    <hgroup>
      <p><a href="/trials/{id}">"← {@trial.details.title}"</a></p>
      <h1>"Beetle {number}"</h1>
    </hgroup>
    if @beetle.answer is some(answer) {
      <SentAnswer trial={@trial} current_key={@current_key} beetle={@beetle} answer={answer}/>
    } else if @trial.stage is :closed {
      <p class="alert">"This trial has closed, so it takes no more paths."</p>
    } else {
      match @path.place {
        :choosing(at) => if @current_key.question(at) is some(question) {
          <Choice
            key={at}
            number={at}
            question={question}
            id={id}
            all_figures={@all_figures}
            is_unsure={edit @is_unsure}
            on.move={@path.make(value)}
          />
        }
        :stopping(at) => <StopForm
          id={id}
          number={number}
          question={at}
          steps={@path.steps}
          on.back={@path.make(:go_back)}
        />
        :arrived(name) => <SendForm id={id} number={number} species={name} steps={@path.steps}/>
      }
      if not @path.steps.is_empty() {
        <PathSoFar current_key={@current_key} steps={@path.steps} on.move={@path.make(value)}/>
      }
    }
  </Bench>
}

const commands: List<Command<Move>> = [
  Command { id: :choose(:a), label: "Take lead a", keys: "a" },
  Command { id: :choose(:b), label: "Take lead b", keys: "b" },
  Command { id: :doubt, label: "I'm unsure", keys: "u" },
  Command { id: :stop, label: "I can't answer this", keys: "c" },
  Command { id: :go_back, label: "Go back a question", keys: "backspace" },
]

// The screen's frame, which turns each shortcut into a move.
view Bench(children: view(), on.move: Move) {
  var listener = shortcuts.Listener()

  <main
    class="flow bench"
    on.keydown={
      if not event.repeat and @listener.press(event, commands) is some(move) { on.move(move) }
    }
  >
    children()
  </main>
}

view PathSoFar(current_key: Key, steps: [Step], on.move: Move) {
  <section>
    <h2>"Your path"</h2>
    <Trail current_key={current_key} steps={steps}>
      view after(at) {
        <button
          class="ghost small"
          aria-label="Back to question {steps[at].question}"
          on.click={on.move(:back_to(at))}
        >
          <Icon name={icons.undo_2}/>
          "Back to here"
        </button>
      }
    </Trail>
  </section>
}

// Where each lead goes isn't shown, so that a likely name can't sway the choice.
view Choice(
  id: Str,
  number: Int,
  question: Question,
  all_figures: [ListedFigure],
  edit is_unsure: Bool,
  on.move: Move,
) {
  <div class="stack">
    <h2 tabindex="-1" autofocus>"Question {number}: which fits your beetle?"</h2>
    <div class="choices">
      for side in Side.all {
        wording = question.lead(side).wording
        <div class="lead">
          <button class="plain choice" on.click={on.move(:choose(side))}>
            <b>{lead_label(number, side)}</b>
            <span>{wording}</span>
          </button>
          <Gallery id={id} shown={figures_beside(wording, all_figures)}/>
        </div>
      }
    </div>
    <div class="row">
      <label><input type="checkbox" checked={edit @is_unsure}/>"I'm unsure about this one"</label>
      <button on.click={on.move(:stop)}>"I can't answer this"</button>
      <p class="muted end wide-only">
        <KeyCaps keys="a"/>
        " or "
        <KeyCaps keys="b"/>
        " to choose, "
        <KeyCaps keys="u"/>
        " if unsure, "
        <KeyCaps keys="c"/>
        " if you can't"
      </p>
    </div>
  </div>
}

fn send_answer(id: Text, number: Int, answer: Answer) {
  await Server.attempts.submit(id, number, answer)
  toasts.show("Your path for beetle {number} is sent.", kind: :success)
  router.push("/trials/{id}")
}

view SendForm(id: Str, number: Int, species: Str, steps: List<Step>) {
  action send(note: Note) {
    skip if running

    await send_answer(id, number, Answer { steps, note })
  }

  <form class="card" on.submit={send(form)}>
    <PathEnd label="The key says that it's"><i class="species">{species}</i></PathEnd>
    <NoteField/>
    <div><button class="primary">"Send this path"</button></div>
  </form>
}

view StopForm(id: Str, number: Int, question: Int, steps: List<Step>, on.back) {
  action send(reason: Reason, note: Note) {
    skip if running

    await send_answer(id, number, Answer { steps, note, stop: Stop { question, reason } })
  }

  <form class="card" on.submit={send(form)}>
    <h2 tabindex="-1" autofocus>"Stop at question {question}"</h2>
    <fieldset name="reason">
      <legend>"Why can't you answer it?"</legend>
      for reason in Reason.all {
        <label>
          <input type="radio" name="reason" value={reason.name} required/>{reason.label}
        </label>
      }
    </fieldset>
    <NoteField/>
    <div class="row">
      <button class="primary">"Send the path so far"</button>
      <button type="button" on.click={on.back()}>"Back to the question"</button>
    </div>
  </form>
}

view NoteField() {
  <div>
    <label>
      "Note (optional)"
      <textarea
        name="note"
        rows="2"
        placeholder="Was anything hard to see, or to understand?"
      ></textarea>
    </label>
  </div>
  <p class="muted">
    "After closing, everyone in the trial can read your path and note. Only the author sees your name."
  </p>
}

view SentAnswer(trial: Summary, current_key: Key, beetle: CodedBeetle, answer: Answer) {
  live decision = calls.deciding_on(beetle)

  action withdraw() {
    skip if running

    detail = "You can then key this beetle out again."
    if await dialog.confirm("Withdraw your path?", detail, "Withdraw", is_destructive: true) {
      await Server.attempts.withdraw(trial.id, @decision.seen)
    }
  }

  <div class="card stack">
    if answer.stop is some(stop) {
      <PathEnd label="You stopped at question {stop.question}">
        <p class="reason">{stop.reason.label}</p>
      </PathEnd>
    } else {
      <PathEnd label="You keyed it out as">
        <i class="species">{ending(current_key, answer.steps) else ""}</i>
      </PathEnd>
    }
    if not answer.steps.is_empty() { <Trail current_key={current_key} steps={answer.steps}/> }
    if not answer.note.is_blank() { <blockquote class="written">{answer.note}</blockquote> }
    if trial.stage is :testing {
      <div><button on.click={withdraw()}>"Withdraw this path"</button></div>
    }
  </div>
}

// Where a path ends, which is at a species or with a reason for stopping.
view PathEnd(label: Str, children: view()) {
  <div class="path-end" tabindex="-1" autofocus>
    <p class="muted">{label}</p>
    children()
  </div>
}
