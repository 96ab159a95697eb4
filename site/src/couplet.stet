// A key's questions, set as they are in print.
import ../../share/keys { Question, Side, Target, lead_label }
import ../../src/figures { ListedFigure }
import ./citations { figures_beside }

// In a draft, each lead names those of `draft_figures` that volunteers will see beside it.
pub view Couplet(number: Int, question: Question, draft_figures: [ListedFigure] = []) {
  <div class="couplet">
    for side in Side.all {
      lead = question.lead(side)
      cited = figures_beside(lead.wording, draft_figures).map(figure => "{figure.number}")
      <div class="lead">
        <span class="label">{lead_label(number, side)}</span>
        <span class="wording">{lead.wording}</span>
        <span class="target"><TargetName target={lead.target}/></span>
        if not cited.is_empty() {
          <small class="cited muted">
            "Volunteers will see {if cited.size == 1 { "Fig." } else { "Figs" }} {cited.join(", ")}"
          </small>
        }
      </div>
    }
  </div>
}

pub view TargetName(target: Target) {
  match target {
    :undecided => <span class="muted">"?"</span>
    :question(number) => <b>"{number}"</b>
    :species(name) => <i class="species">{name}</i>
  }
}
