// Plans what a student should sew to master their weaknesses.
import ./readiness { Stage }

// ## New garments

// Returns the patterns' ids, in the order chosen. `shortages` says how many more garments each
// short weakness needs, and one of `stages` has to have its part.
fn new_garments(take shortages: Map<Int, Int>, stages: [Stage]) -> List<Int> {
  var chosen = List<Int>()
  while not shortages.is_empty() {
    best = stages.max_by(stage => (stage.exercises.count(id => shortages.has(id)), stage.step))
      else panic("a weakness with no pattern is blocked")
    helped = best.exercises.filter(id => shortages.has(id))

    // It stays the best until one of those weaknesses has enough.
    copies =
      helped.map(id => shortages[id]).min() else panic("a weakness with no pattern is blocked")
    chosen.grow_by(copies, best.pattern_id)
    for id in helped {
      shortages[id] -= copies
      if shortages[id] == 0 { shortages.swap_remove(id) }
    }
  }

  chosen
}
