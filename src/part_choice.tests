import random

const cotton = 1
const wool = 2
const silk = 3

fn blank() -> GarmentPart {
  GarmentPart { place: 0, is_marked: false, own_fabric: none, evidence_fabric: none }
}

fn unmarked(own_fabric: Int) -> GarmentPart { GarmentPart { ..blank(), own_fabric } }

fn failed(own_fabric: Int) -> GarmentPart {
  GarmentPart { ..unmarked(own_fabric), is_marked: true }
}

fn passed(fabric_id: Int) -> GarmentPart {
  GarmentPart { ..failed(fabric_id), evidence_fabric: fabric_id }
}

// Returns the positions of the parts that are chosen.
fn choose(parts: [GarmentPart], garments_needed: Int, fabrics_needed: Int) -> List<Int> {
  evidence = parts.filter_map(part => part.evidence_fabric)
  cell = Cell {
    skill_id: 1,
    garments: evidence.size,
    fabrics: Set.of(evidence).size,
    is_mastered: false,
  }

  standard = Standard { skill_id: 1, garments_needed, fabrics_needed, recent_days: 365 }
  placed = List.filled_by(parts.size, place => GarmentPart { ..parts[place], place })
  parts_to_sew(placed, cell, standard).map(part => Int(part.place)).sorted()
}

test "fewer changes of fabric come first, then fewer resewings, then newer garments" {
  expect choose([passed(cotton), failed(wool), unmarked(cotton)], 2, 2) == [1]
  expect choose([passed(cotton), unmarked(silk), failed(wool)], 2, 2) == [1]
  expect choose([passed(cotton), failed(silk), failed(wool)], 2, 2) == [2]
  expect choose([passed(cotton), blank(), failed(wool), unmarked(cotton)], 2, 2) == [1]
}

test "a fabric that two parts have as their own is only new once" {
  expect choose([failed(cotton), failed(wool), failed(wool)], 2, 2) == [0, 2]
  expect choose([failed(cotton), failed(wool), failed(wool)], 2, 1) == [1, 2]
}

test "a part that counts is only resewn for a fabric, and never if it's the last in its own" {
  expect choose([failed(cotton), passed(cotton)], 2, 2) == [0]
  expect choose([passed(cotton), passed(cotton), passed(wool)], 3, 3) == [1]
  expect choose([failed(cotton), passed(cotton), passed(cotton)], 3, 3) == [0, 2]
}

// Each was passed in one fabric, and then sewn with help in another. The newest could have silk
// without a change, but it would take the only cotton that can be spared, and so the only linen.
test "a newer part gives way if an older one saves a change" {
  linen = 4
  parts = [(wool, wool), (cotton, linen), (wool, silk), (cotton, silk)].map(((was, own_fabric)) => {
    GarmentPart { ..passed(was), own_fabric }
  })

  expect choose(parts, 4, 4) == [1, 2]
}

// ## Against every way to sew

const fabric_count = 4

// Each part is left as it is, or is sewn in one of the fabrics.
fn every_way(part_count: Int) -> List<List<Int?>> {
  if part_count == 0 { return [[]] }
  choices = List.filled_by(fabric_count + 1, id => if id == 0 { none } else { some(id) })
  every_way(part_count - 1).flat_map(way => choices.map(choice => way + [choice]))
}

fn best_way(parts: [GarmentPart], garments_needed: Int, fabrics_needed: Int) -> List<Int> {
  var ranked = List<(Int, Int, Int, List<Int>)>()
  for way in every_way(parts.size) {
    places = List.filled_by(parts.size, at => at)
    evidence = places.filter_map(at => way[at] else parts[at].evidence_fabric)
    if evidence.size < garments_needed or Set.of(evidence).size < fabrics_needed { continue }

    sewn = places.filter(at => way[at] is not none)
    changes = sewn.count(at => parts[at].own_fabric is some(own) and way[at] != own)
    resewings = sewn.count(at => parts[at].is_marked)
    ranked.push((sewn.size, changes, resewings, sewn.reversed().map(at => -at)))
  }

  (_, _, _, newest_first) = ranked.min() else panic("there are enough parts and fabrics")
  newest_first.reversed().map(at => -at)
}

fn random_part(edit rng: random.Rng) -> GarmentPart {
  own_fabric = 1 + rng.below(fabric_count)
  match rng.below(8) {
    0 => blank()
    1 => unmarked(own_fabric)
    2 => failed(own_fabric)
    3 => passed(own_fabric)
    else => GarmentPart { ..passed(1 + rng.below(2)), own_fabric }
  }
}

test "no other way to master the skill is better" {
  var rng = random.new(u64(each(1..=1000)))
  parts = List.filled_by(1 + rng.below(5), _ => random_part(edit rng))
  garments_needed = 1 + rng.below(parts.size)
  fabrics_needed = max(min(parts.size, fabric_count) - rng.below(2), 1)
  expect choose(parts, garments_needed, fabrics_needed)
    == best_way(parts, garments_needed, fabrics_needed)
}
