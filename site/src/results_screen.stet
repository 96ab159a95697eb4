// What a closed trial found.
import extra/data_table
import ../../share/findings { BeetleResult, Confusion, QuestionResult, Report }
import ../../share/keys { Key }
import ../../src/key_edits
import ../../src/results
import ../../src/trials
import ./couplet { Couplet }
import ./key_map { KeyMap }
import ./layout { Shell }
import ./rates { Bar, enough_attempts, percent }
import ./trial_page { TrialPage }

const short_list_size = 5

view ResultsScreen(id: Text) at "/trials/{id}/results" in Shell {
  live trial = await Server.trials.one(id)
  live current_key = await Server.key_edits.current(id)
  live found = await Server.results.summary(id)

  <TrialPage trial={@trial} section={:results}>
    if @found.attempt_count == 0 {
      <p class="empty">"Nobody sent a path before the trial closed."</p>
    } else {
      <Totals found={@found}/>
      <div class="columns findings">
        <MisleadingQuestions id={id} current_key={@current_key} ranked={@found.most_misleading}/>
        <ConfusedSpecies id={id} ranked={@found.confusions}/>
      </div>
      <section>
        <hgroup>
          <h2>"The whole key"</h2>
          <p>
            "A red lead was somebody's first wrong turn, and a stuck attempt stopped at its question while still on track. Nobody reached a dashed question on track."
          </p>
        </hgroup>
        <KeyMap id={id} current_key={@current_key} results={@found.questions}/>
      </section>
    }
    <section>
      <h2>"Beetles"</h2>
      <BeetleResults id={id} all_beetles={@found.beetles}/>
    </section>
  </TrialPage>
}

view Totals(found: Report) {
  tested = found.questions.count(question => question.reached > 0)

  <dl class="stats">
    <div><dt>"Attempts"</dt><dd>"{found.attempt_count}"</dd></div>
    <div><dt>"Correct"</dt><dd>{percent(found.correct_count, found.attempt_count)}</dd></div>
    <div><dt>"Went astray"</dt><dd>"{found.astray_count}"</dd></div>
    <div><dt>"Stuck"</dt><dd>"{found.stuck_count}"</dd></div>
    <div><dt>"Questions tested"</dt><dd>"{tested} of {found.questions.size}"</dd></div>
  </dl>
}

view MisleadingQuestions(id: Str, current_key: Key, ranked: [QuestionResult]) {
  var limit = short_list_size

  <section class="wide">
    <hgroup>
      <h2>"Most misleading questions"</h2>
      <p>
        "First wrong turns and stuck attempts, out of all that reached the question still on track."
      </p>
      <p class="order">
        "Each is ranked as if five more attempts had got it right, so that a high rate from only a few counts for less."
      </p>
    </hgroup>
    if ranked.is_empty() { <p class="empty">"No question misled anyone."</p> }
    <ol class="ranking">
      for result in ranked[..min(@limit, ranked.size)] {
        question = current_key.question(result.number) else continue
        <li class="card misleading">
          <div class="row">
            <a href="/trials/{id}/results/questions/{result.number}">"Question {result.number}"</a>
            if result.reached < enough_attempts { <span class="badge">"Few attempts"</span> }
            <span class="count muted end">"{result.blamed()} of {result.reached}"</span>
            <b class="rate">{percent(result.blamed(), result.reached)}</b>
          </div>
          <Bar count={result.blamed()} total={result.reached}/>
          <p class="blame muted">
            "{result.wrong.with_noun("wrong turn", "wrong turns")} and {result.stuck} stuck"
          </p>
          <Couplet number={result.number} question={question}/>
        </li>
      }
    </ol>
    if ranked.size > @limit {
      <div><button on.click={@limit = ranked.size}>"Show all {ranked.size} questions"</button></div>
    }
  </section>
}

view ConfusedSpecies(id: Str, ranked: [Confusion]) {
  var limit = short_list_size

  <section>
    <hgroup>
      <h2>"Species most often confused"</h2>
      <p>"Mistakes in either direction count."</p>
    </hgroup>
    if ranked.is_empty() { <p class="empty">"No species were confused."</p> }
    <ol class="ranking">
      for index, confusion in ranked[..min(@limit, ranked.size)] key index {
        <ConfusionCard id={id} confusion={confusion}/>
      }
    </ol>
    if ranked.size > @limit {
      <div><button on.click={@limit = ranked.size}>"Show all {ranked.size} pairs"</button></div>
    }
  </section>
}

view ConfusionCard(id: Str, confusion: Confusion) {
  Confusion { first, second, first_as_second, second_as_first, blamed_questions } = confusion

  <li class="card confusion">
    <b class="rate">"{first_as_second + second_as_first}×"</b>
    <div>
      <p class="pair">
        <i class="species">{first}</i> if second_as_first == 0 {
          " taken for "
        } else {
          " mixed up with "
        } <i class="species">{second}</i>
      </p>
      <p class="detail muted">
        if second_as_first > 0 {
          "The first was taken for the second in {first_as_second} of these. "
        }
        "Lost at "
        for index, number in blamed_questions key number {
          if index > 0 { ", " }
          <a href="/trials/{id}/results/questions/{number}">"question {number}"</a>
        }
      </p>
    </div>
  </li>
}

view BeetleResults(id: Str, all_beetles: List<BeetleResult>) {
  live columns = [
    data_table.column("number", "Beetle", width: 110),
    data_table.column("species", "True species", cell_class: "wrap"),
    data_table.column("attempts", "Attempts", width: 120),
    data_table.column("correct", "Correct", width: 120),
    data_table.column("stuck", "Stuck", width: 110),
  ]
  live table = data_table.table(all_beetles, it => "{it.number}", @columns, default_sort: "number")

  <data_table.Table table={@table} label="Results by beetle">
    view cell(beetle, field) {
      match field {
        "number" => <a class="row-link" href="/trials/{id}/results/beetles/{beetle.number}">
          "No. {beetle.number}"
        </a>
        "species" => {
          <i class="species">{beetle.species}</i>
          if beetle.rival is some(rival) {
            <p class="rival warning">"Most said " <i>{rival}</i> ", so check its label too."</p>
          }
        }
        else => "{@table.cell_text(beetle, field)}"
      }
    }
  </data_table.Table>
  if @table.page_count > 1 { <data_table.Footer table={@table}/> }
}
