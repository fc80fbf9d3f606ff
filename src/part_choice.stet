// Chooses the parts on which a student sews one skill: the fewest that master it, and of those the
// ones with the fewest changes of fabric, then the fewest resewings, then the newest garments.
import graph
import ./mastery { Cell, Standard }

// One garment's part for the skill.
pub data GarmentPart {
  place: Size,  // its garment's position on the plan's bench, where a newer one is later
  is_marked: Bool,
  own_fabric: Int?,       // none if its garment has no marks, and so takes any fabric
  evidence_fabric: Int?,  // none if it gives no evidence
}

// `cell` counts the evidence that `parts` give, and at least `more_garments` of them give none.
pub fn parts_to_sew(parts: [GarmentPart], cell: Cell, standard: Standard) -> List<GarmentPart> {
  task = Task.new(parts, cell, standard)
  changes = task.fewest_changes([])

  // Each part is taken, best first, unless it would cost a fabric or a further change.
  var chosen = List<GarmentPart>()
  for part in parts.sorted_by(one => (one.is_marked, -one.place)) {
    if chosen.size == task.sewings { break }
    if not task.can_spare(part, chosen) { continue }
    chosen.push(part)
    if task.fewest_changes(chosen) > changes { chosen.pop() }
  }

  chosen
}

// What mastering the skill takes, and what the parts have to offer.
type Task {
  sewings: Int,
  more_fabrics: Int,
  evidence_resewings: Int,  // how many of the sewings may be on parts that give evidence already
  pieces: Map<Int, Int>,    // how many pieces of evidence each fabric has
  open_new_fabrics: Int,    // how many fabrics the parts with no evidence can add without a change
  swaps: List<Swap>,
}

// A part that was passed in one fabric, and then sewn with help in another, has the second as its
// own. This is one whose own fabric is in no evidence, and isn't offered by a part that gives none.
type Swap { from: Int, to: Int }

fn Task.new(parts: [GarmentPart], cell: Cell, standard: Standard) -> Task {
  var pieces = Map<Int, Int>()
  for fabric_id in parts.filter_map(part => part.evidence_fabric) { pieces.increment(fabric_id) }

  open = parts.filter(part => part.evidence_fabric is none)
  at_hand = Set.of(pieces.keys() + open.filter_map(part => part.own_fabric))
  swaps = Set.of(parts.filter_map(part => part.swap())).filter(swap => not at_hand.has(swap.to))

  sewings = max(cell.more_garments(standard), cell.more_fabrics(standard))
  Task {
    sewings,
    more_fabrics: cell.more_fabrics(standard),
    evidence_resewings: sewings - cell.more_garments(standard),
    open_new_fabrics: new_fabrics(open, pieces),
    pieces,
    swaps: swaps.into_list(),
  }
}

fn GarmentPart.swap(self) -> Swap? { Swap { from: try @evidence_fabric, to: try @own_fabric } }

// Counts the fabrics that these parts can add to the evidence without a change.
fn new_fabrics(parts: [GarmentPart], pieces: Map<Int, Int>) -> Int {
  parts.count(part => part.own_fabric is none)
    + Set.of(parts.filter_map(part => part.own_fabric)).count(id => not pieces.has(id))
}

fn Task.evidence_resewings_left(self, chosen: [GarmentPart]) -> Int {
  @evidence_resewings - chosen.count(part => part.evidence_fabric is not none)
}

// A fabric has to keep one piece of evidence, since no sewing is left over to make up for it.
fn Task.spare_pieces(self, fabric_id: Int, chosen: [GarmentPart]) -> Int {
  @pieces[fabric_id] - 1 - chosen.count(part => part.evidence_fabric == fabric_id)
}

fn Task.can_spare(self, part: GarmentPart, chosen: [GarmentPart]) -> Bool {
  fabric_id = part.evidence_fabric else return true
  @evidence_resewings_left(chosen) > 0 and @spare_pieces(fabric_id, chosen) > 0
}

// Returns the fewest changes of fabric in any way to master the skill that sews these parts. Each
// missing fabric that no part has as its own takes one.
fn Task.fewest_changes(self, chosen: [GarmentPart]) -> Int {
  room = new_fabrics(chosen, @pieces) + @sewings - chosen.size
  on_offer = @open_new_fabrics + @most_swaps(chosen)
  max(@more_fabrics - min(room, on_offer), 0)
}

// Counts the fabrics that swaps can add, with those that the chosen parts already do.
fn Task.most_swaps(self, chosen: [GarmentPart]) -> Int {
  if @swaps.is_empty() { return 0 }

  taken = Set.of(chosen.filter_map(part => part.swap()?.to))
  made = Set.of(@swaps.map(swap => swap.to)).count(id => taken.has(id))
  left = @swaps.filter(swap => not taken.has(swap.to))
  made + min(@evidence_resewings_left(chosen), most_matched(left, id => @spare_pieces(id, chosen)))
}

// Returns how many of the swaps can be made together, if no two go to the same fabric, and no more
// come from a fabric than it can spare.
fn most_matched(swaps: [Swap], spare_pieces: fn(Int) -> Int) -> Int {
  (given_up, gained) = (Set.of(swaps.map(swap => swap.from)), Set.of(swaps.map(swap => swap.to)))
  fabrics = given_up.union(gained)
  nodes = Map.of(fabrics.keys(), id => (id, fabrics.position(id) else panic("it's one of them")))
  (source, sink) = (fabrics.size, fabrics.size + 1)

  links = given_up.map(id => ((source, nodes[id]), spare_pieces(id)))
    + swaps.map(swap => ((nodes[swap.from], nodes[swap.to]), 1))
    + gained.map(id => ((nodes[id], sink), 1))
  network = graph.Network.from_edges(fabrics.size + 2, links.map(link => link.0))
    else panic("each fabric has a node")
  network.max_flow(source, sink, links.map(link => u32(link.1))).total
}
