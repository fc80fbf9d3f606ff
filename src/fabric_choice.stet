// Picks a fabric for each part that's to be sewn.
import ./part_choice { GarmentPart }
import ./mastery { Standard }

// The parts that were chosen for one skill, and the fabrics that its evidence has.
pub data Practice { standard: Standard, evidence_fabrics: List<Int>, parts: List<GarmentPart> }

pub data Pick { skill_id: Int, part: GarmentPart, fabric_id: Int }

// `fabrics` has the school's ids, lowest first, and as many as any of these skills needs.
pub fn pick_fabrics(practices: [Practice], fabrics: [Int]) -> List<Pick> {
  var picker = Picker { palettes: Map.of(practices, one => (one.standard.skill_id, Palette(one))) }
  var free = List<(Int, GarmentPart)>(), changing = List<(Int, GarmentPart)>()
  for practice in practices {
    skill_id = practice.standard.skill_id
    for part in practice.parts.sorted_by(one => (one.own_fabric else 0, one.place)) {
      match part.own_fabric {
        none => free.push((skill_id, part))
        some(own) if picker.allows(skill_id, own) => picker.pick(skill_id, part, own)
        some(_) => changing.push((skill_id, part))
      }
    }
  }

  // Garments with no marks go before the changes, which could take a fabric that they'd share.
  for garment in free.sorted_by(((_, part)) => part.place).chunks_by(((_, part)) => part.place) {
    shared = fabrics.first_where(id => garment.all(((skill_id, _)) => picker.allows(skill_id, id)))
    for (skill_id, part) in garment {
      picker.pick(skill_id, part, shared else picker.lowest(skill_id, fabrics))
    }
  }

  for (skill_id, part) in changing.sorted_by(((_, part)) => part.place) {
    picker.pick(skill_id, part, picker.lowest(skill_id, fabrics))
  }

  picker.picks
}

// The fabrics that a skill has so far, and how many of its other sewings can afford to repeat one.
type Palette { fabrics: Set<Int>, fabric_reuses: Int }

fn Palette.new(practice: Practice) -> Palette {
  fabrics = Set.of(practice.evidence_fabrics)
  Palette {
    fabric_reuses: fabrics.size + practice.parts.size - practice.standard.fabrics_needed,
    fabrics,
  }
}

type Picker { palettes: Map<Int, Palette>, picks: List<Pick> = [] }

fn Picker.allows(self, skill_id: Int, fabric_id: Int) -> Bool {
  palette = @palettes[skill_id]
  palette.fabric_reuses > 0 or not palette.fabrics.has(fabric_id)
}

fn Picker.lowest(self, skill_id: Int, fabrics: [Int]) -> Int {
  fabrics.first_where(id => @allows(skill_id, id)) else panic("the school lists enough fabrics")
}

fn Picker.pick(edit self, skill_id: Int, part: GarmentPart, fabric_id: Int) {
  edit palette = @palettes[skill_id]
  if not palette.fabrics.add(fabric_id) { palette.fabric_reuses -= 1 }
  @picks.push(Pick { skill_id, part, fabric_id })
}
