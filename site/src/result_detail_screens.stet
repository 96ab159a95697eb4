// The attempts behind one question's error rate, and those at one beetle.
import ../../share/findings { QuestionResult }
import ../../share/keys { Side, lead_label }
import ../../share/paths { Reason }
import ../../src/key_edits
import ../../src/results { MarkedAttempt }
import ../../src/trials
import ./couplet { Couplet }
import ./layout { Shell }
import ./marked_attempts { MarkedAttempts }
import ./rates { percent }
import ./trial_page { TrialPage }

view QuestionResultScreen(
  id: Text,
  number: Int,
) at "/trials/{id}/results/questions/{number}" in Shell {
  live trial = await Server.trials.one(id)
  live current_key = await Server.key_edits.current(id)
  live found = await Server.results.summary(id)
  live troubled = await Server.results.marked(id, :troubled_by(number))
  live misled = @troubled.filter(attempt => attempt.outcome.went_astray_at(number))
  live stuck = @troubled.filter(attempt => attempt.outcome.is_stuck_at(number))
  live doubters = @troubled.filter(attempt => not attempt.outcome.blames(number))

  <TrialPage trial={@trial} section={:results}>
    if @current_key.question(number) is some(question) {
      <h2>"Question {number}"</h2>
      <div class="card"><Couplet number={number} question={question}/></div>
      <QuestionTotals result={@found.questions[number - 1]}/>
    } else {
      <p class="empty">"This key has no question {number}."</p>
    }
    if not @misled.is_empty() {
      <section aria-label="Misled">
        <h2>"Attempts that first went wrong here"</h2>
        <MarkedAttempts id={id} current_key={@current_key} shown={@misled}/>
      </section>
    }
    if not @stuck.is_empty() {
      <section aria-label="Stuck">
        <h2>"Attempts that got stuck here"</h2>
        <ReasonCounts stuck={@stuck}/>
        <MarkedAttempts id={id} current_key={@current_key} shown={@stuck}/>
      </section>
    }
    if not @doubters.is_empty() {
      <section aria-label="Unsure">
        <h2>"Attempts that got past it, but were unsure"</h2>
        <MarkedAttempts id={id} current_key={@current_key} shown={@doubters}/>
      </section>
    }
  </TrialPage>
}

view QuestionTotals(result: QuestionResult) {
  <dl class="stats">
    <div><dt>"Error rate"</dt><dd>{percent(result.blamed(), result.reached)}</dd></div>
    <div><dt>"Reached it on track"</dt><dd>"{result.reached}"</dd></div>
    for side in Side.all {
      <div>
        <dt>"Wrongly took {lead_label(result.number, side)}"</dt>
        <dd>"{result.wrong_by(side)}"</dd>
      </div>
    }
    <div><dt>"Stuck"</dt><dd>"{result.stuck}"</dd></div>
    <div><dt>"Unsure"</dt><dd>"{result.unsure}"</dd></div>
  </dl>
}

view ReasonCounts(stuck: [MarkedAttempt]) {
  <ul class="list reasons">
    for reason in Reason.all {
      <li>
        <span>{reason.label}</span> <b class="end">
          "{stuck.count(it => it.stop?.reason == reason)}"
        </b>
      </li>
    }
  </ul>
}

view BeetleResultScreen(id: Text, number: Int) at "/trials/{id}/results/beetles/{number}" in Shell {
  live trial = await Server.trials.one(id)
  live current_key = await Server.key_edits.current(id)
  live shown = await Server.results.marked(id, :of_beetle(number))

  <TrialPage trial={@trial} section={:results}>
    if @shown.first() is some(first) {
      <hgroup>
        <h2>"Beetle {number}: " <i class="species">{first.species}</i></h2>
        <p>"{@shown.count(attempt => attempt.outcome is :correct)} of {@shown.size} correct"</p>
      </hgroup>
      <MarkedAttempts id={id} current_key={@current_key} shown={@shown}/>
    } else {
      <p class="empty">"Nobody identified beetle {number}."</p>
    }
  </TrialPage>
}
