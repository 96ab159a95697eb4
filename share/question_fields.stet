// A question as it's typed in a form, where one field takes either a number or a species.
import ./key_text
import ./keys { Question, Wording }

pub data LeadFields { wording: Wording = "", target: Text = "" }
pub data QuestionFields { a: LeadFields = LeadFields {}, b: LeadFields = LeadFields {} }

pub fn QuestionFields.new(question: Question) -> QuestionFields {
  QuestionFields {
    a: LeadFields { wording: question.a.wording, target: key_text.write_target(question.a.target) },
    b: LeadFields { wording: question.b.wording, target: key_text.write_target(question.b.target) },
  }
}
