// The list in which an author can catch a slip that has become a species.
import fields
import extra/text_order
import ../../share/keys { Key, Side, Species, lead_label }

pub data ListedSpecies { name: Species, leads: Text, beetle_count: Int }

pub ListedSpecies is fields.Fields

// `recorded` has each beetle's true species.
pub fn make(key: Key, recorded: [Species]) -> List<ListedSpecies> {
  // No species that a lead ends at is left out, or listed twice.
  claim result.all_distinct(it => it.name)
  claim every name: Species {
    result.any(it => it.name == name) == key.questions.any(it => it.ends_at(name))
  }

  claim every listed in result {
    listed.beetle_count == recorded.count(it => it == listed.name)
  }

  names = key.species().sorted_by(name => text_order.sort_key(name))
  names.map(name => ListedSpecies {
    name,
    leads: leads_ending_at(key, name).join(", "),
    beetle_count: recorded.count(it => it == name),
  })
}

fn leads_ending_at(key: Key, name: Species) -> List<Text> {
  var labels = List<Text>()
  for index, question in key.questions {
    for side in Side.all {
      if question.lead(side).target is :species(ending) and ending == name {
        labels.push(lead_label(index + 1, side))
      }
    }
  }

  labels
}
