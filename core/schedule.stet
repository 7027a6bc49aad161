// Decides when each place can be filled in. It knows nothing of the content.
//
// Every boundary is behind a gate. A gate opens once its holes are filled and the one gate that it
// comes after is open. For a boundary, that's the gate of the boundary around it. The children of
// an ordered group have a chain of gates, and those of an all-together group share one.

import ./message { Place, root }

pub type GateId = Size
pub type HoleId = Size

// The whole tree starts as this hole, behind this gate.
pub const root_hole: HoleId = 0
pub const root_gate: GateId = 0

type Gate {
  after: GateId?,
  unfilled_count: Size = 0,
  is_open: Bool = false,
  // The gates that come after this one or once did, and the places that are due when it opens.
  followers: List<GateId> = [],
  places: List<Place> = [],
}

type Hole { gate: GateId, is_filled: Bool = false }

pub type Schedule { gates: List<Gate>, holes: List<Hole>, place_count: Size, due: List<Place> }

pub fn Schedule.new() -> Schedule {
  Schedule {
    gates: [Gate { after: none, unfilled_count: 1, places: [root] }],
    holes: [Hole { gate: root_gate }],
    place_count: 1,
    due: [],
  }
}

pub fn Schedule.is_open(self, gate: GateId) -> Bool { @gates[gate].is_open }
pub fn Schedule.is_filled(self, hole: HoleId) -> Bool { @holes[hole].is_filled }

// Adds a gate that can't open before `after`, which is still closed.
pub fn Schedule.add_gate(edit self, after: GateId) -> GateId {
  gate = @gates.size
  @gates.push(Gate { after })
  @gates[after].followers.push(gate)
  gate
}

// Adds a gate between `end` and the gate that it comes after, which is still closed.
pub fn Schedule.insert_gate(edit self, end: GateId) -> GateId {
  after = @gates[end].after else panic("nothing comes before the root")
  gate = @add_gate(after)
  @gates[gate].followers.push(end)
  @gates[end].after = gate
  gate
}

// Adds a hole that keeps a closed gate closed.
pub fn Schedule.add_hole(edit self, gate: GateId) -> HoleId {
  @holes.push(Hole { gate })
  @gates[gate].unfilled_count += 1
  @holes.size - 1
}

// Numbers a new place, which will be due when a closed gate opens.
pub fn Schedule.add_place(edit self, gate: GateId) -> Place {
  place = @place_count
  @place_count += 1
  @gates[gate].places.push(place)
  place
}

// Marks an unfilled hole as filled, and opens every gate that was only waiting for that.
pub fn Schedule.fill(edit self, hole: HoleId) {
  first = @holes[hole].gate
  @holes[hole].is_filled = true
  @gates[first].unfilled_count -= 1

  var reached: List<GateId> = [first]
  while reached.pop() is some(id) {
    if not can_open(@gates, id) { continue }
    edit gate = @gates[id]
    gate.is_open = true
    @due.extend(gate.places)
    reached.extend(gate.followers)
  }
}

fn can_open(gates: [Gate], id: GateId) -> Bool {
  gate = gates[id]
  if gate.after is some(after) and not gates[after].is_open { return false }
  not gate.is_open and gate.unfilled_count == 0
}

// Returns the places whose gates have opened since the last call.
pub fn Schedule.take_due(edit self) -> List<Place> { replace(edit @due, []) }
