// The list in which an author can catch a slip that has become a species.
import fields
import extra/text_order
import ../../share/keys { Key, Side, Species }

pub data ListedSpecies { name: Species, leads: Text, beetle_count: Int }

pub ListedSpecies is fields.Fields

// `recorded` has each beetle's true species.
pub fn make(key: Key, recorded: [Species]) -> List<ListedSpecies> {
  var names = key.species()
  text_order.sort_by(edit names, name => name)
  names.map(name => ListedSpecies {
    name,
    leads: leads_ending_at(key, name).join(", "),
    beetle_count: recorded.count(it => it == name),
  })
}

fn leads_ending_at(key: Key, name: Species) -> List<Text> {
  var labels = List<Text>()
  for index, question in key.questions {
    for side in Side.all {
      if question.lead(side).target is :species(ending) and ending == name {
        labels.push("{index + 1}{side.name}")
      }
    }
  }

  labels
}
