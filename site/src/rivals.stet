// The projections that the student's is measured against: the standards, and their kept designs.
import ./library
import ./rules/projection { Projection }
import ./rules/scores { Scores }
import ./rules/standards { Standard }

pub data Rival { key id: Text, name: Text, map: Projection, score: Scores }

pub const standard_rivals: List<Rival> = Standard.all.map(standard => Rival {
  id: standard.name,
  name: standard.title,
  map: standard.projection(),
  score: scores.of_standard(standard),
})

pub live kept_rivals = library.entries.map(entry => Rival {
  id: "kept-{entry.id}",
  name: entry.name,
  map: entry.design.map,
  score: scores.score(entry.design.map),
})

// Only the id is held, so the comparison follows its entry, and ends with it.
var chosen_id = ""

// The one that's being compared with.
pub live chosen = (standard_rivals + @kept_rivals).first_where(rival => rival.id == @chosen_id)

pub fn choose(id: Str) { @chosen_id = id }
