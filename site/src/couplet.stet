// A key's questions, set as they are in print.
import ../../share/keys { Question, Side, Target }

pub view Couplet(number: Int, question: Question) {
  <div class="couplet">
    for side in Side.all {
      lead = question.lead(side)
      <div class="lead">
        <span class="label">"{number}{side.name}"</span>
        <span class="wording">{lead.wording}</span>
        <span class="target"><TargetName target={lead.target}/></span>
      </div>
    }
  </div>
}

pub view TargetName(target: Target) {
  match target {
    :undecided => <span class="muted">"?"</span>
    :question(number) => <b>"{number}"</b>
    :species(name) => <i class="species">{name}</i>
  }
}
