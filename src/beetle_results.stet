// How each beetle fared, with a hint where its label may be wrong.
import ../share/findings { BeetleResult }
import ../share/keys { Species }
import ./entry { Entry }
import ./scoring { Verdict }

// It takes this many people naming the same other species to cast doubt on a label.
const least_for_a_rival = 3

pub fn make(
  all_species: Map<Int, Species>,
  entries: [Entry],
  verdicts: [Verdict],
) -> List<BeetleResult> {
  var positions = Map<Int, List<Int>>()
  for index, entry in entries { positions.get_or_insert(entry.beetle, []).push(index) }

  all_species.map((number, species) => {
    own = positions.get(number) else []
    BeetleResult {
      number,
      species,
      attempts: own.size,
      correct: own.count(at => verdicts[at].outcome is :correct),
      stuck: own.count(at => verdicts[at].outcome is :stuck(_)),
      rival: rival(species, own.filter_map(at => verdicts[at].named)),
    }
  })
}

fn rival(species: Species, names: [Species]) -> Species? {
  names.first_where(name => {
    votes = names.count(other => other == name)
    name != species and votes >= least_for_a_rival and votes * 2 > names.size
  })
}
