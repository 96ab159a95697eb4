// A volunteer's beetles, each drawn as the label on its pin.
import ../../share/keys { Key }
import ../../share/paths { ending }
import ../../src/attempts { CodedBeetle }
import ../../src/key_edits
import ../../src/trials { Summary }

pub view Tray(trial: Summary) {
  live all_beetles = Server.attempts.tray(trial.id)
  live current_key = Server.key_edits.current(trial.id)

  if @all_beetles is some(all_beetles) and @current_key is some(current_key) {
    waiting = all_beetles.filter(beetle => beetle.answer is none)
    lent = waiting.filter(beetle => beetle.is_lent_to_me)
    others = waiting.filter(beetle => not beetle.is_lent_to_me)
    done = all_beetles.filter(beetle => beetle.answer is not none)
    if waiting.is_empty() {
      <p class="alert success">
        "You've identified every beetle. The results will be here once the trial closes."
      </p>
    }
    <Drawer heading="Lent to you" id={trial.id} shown={lent} current_key={current_key}/>
    <Drawer
      heading={if lent.is_empty() { "Choose the beetle in your hand" } else { "Other beetles" }}
      id={trial.id}
      shown={others}
      current_key={current_key}
    />
    <Drawer heading="Identified by you" id={trial.id} shown={done} current_key={current_key}/>
  } else {
    <div class="skeleton" style.height="10rem"></div>
  }
}

view Drawer(heading: Str, id: Str, shown: [CodedBeetle], current_key: Key) {
  if not shown.is_empty() {
    <section aria-label={heading}>
      <h2>{heading}</h2>
      <ul class="drawer">
        for beetle in shown {
          <li>
            <a
              class="pin-label"
              class.lent={beetle.is_lent_to_me and beetle.answer is none}
              href="/trials/{id}/identify/{beetle.number}"
            >
              <b><small>"No. "</small>"{beetle.number}"</b>
              if beetle.answer is some(answer) and ending(current_key, answer.steps) is some(name) {
                <i class="species">{name}</i>
              } else if beetle.answer?.stop is some(stop) {
                <small class="stopped">"Stopped at question {stop.question}"</small>
              }
            </a>
          </li>
        }
      </ul>
    </section>
  }
}
