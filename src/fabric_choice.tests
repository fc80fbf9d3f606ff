const cotton = 1
const wool = 2
const silk = 3

// Each of `own_fabrics` is for one garment, oldest first, and is none if that has no marks.
fn practice(skill_id: Int, fabrics_needed: Int, evidence: [Int], own_fabrics: [Int?]) -> Practice {
  Practice {
    standard: Standard { skill_id, garments_needed: 1, fabrics_needed, recent_days: 365 },
    evidence_fabrics: evidence,
    parts: List.filled_by(own_fabrics.size, place => {
      GarmentPart { place, is_marked: false, own_fabric: own_fabrics[place], evidence_fabric: none }
    }),
  }
}

// Returns the fabrics by garment, and then by skill.
fn picked(practices: [Practice]) -> List<Int> {
  pick_fabrics(practices, [cotton, wool, silk])
    .sorted_by(pick => (pick.part.place, pick.skill_id))
    .map(pick => pick.fabric_id)
}

test "a part keeps its own fabric, unless the skill can't afford to repeat it" {
  expect picked([practice(1, 2, [], [silk, silk, wool])]) == [silk, silk, wool]
  expect picked([practice(1, 2, [silk], [silk])]) == [cotton]
  expect picked([practice(1, 3, [], [wool, wool, cotton, cotton])]) == [wool, silk, cotton, cotton]
}

test "a change doesn't take a fabric that another part has as its own" {
  expect picked([practice(1, 3, [silk], [silk, cotton])]) == [wool, cotton]
}

test "a garment with no marks takes the lowest fabric that would do, and so saves a change" {
  expect picked([practice(1, 2, [], [none, none, none])]) == [cotton, cotton, wool]
  expect picked([practice(1, 2, [], [none, cotton])]) == [wool, cotton]
}

test "its sewings share a fabric if one would do for them all, and otherwise each has its lowest" {
  (collars, sleeves) = (practice(1, 2, [cotton], [none]), practice(2, 2, [wool], [none]))
  expect picked([collars, sleeves]) == [silk, silk]
  expect picked([collars, sleeves, practice(3, 2, [silk], [none])]) == [wool, cotton, cotton]
}

test "a change leaves such a garment the fabric that it can share" {
  collars = practice(1, 3, [cotton], [none, cotton])
  expect picked([collars, practice(2, 3, [cotton, silk], [none])]) == [wool, wool, silk]
}
