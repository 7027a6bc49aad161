// Knows what's inside each section, so that one that fails can find its holes.

import ./schedule { GateId, HoleId }

pub type SectionId = Size

// A hole or a section is a member of the nearest section around it, if there is one.
pub type Member = hole(HoleId) | section(SectionId)

type Section {
  members: List<Member> = [],
  has_failed: Bool = false,
  // It has failed, or one around it has.
  is_lost: Bool = false,
}

pub type Sections { all: List<Section>, pub readonly nesting: ProofOnly<Nesting> }
  claim @nesting.sections.size == @all.size and @nesting.gates.size == @all.size
  claim lists_members(@all, @nesting)
  claim every id, section in @all {
    section.is_lost == (section.has_failed or is_marked_lost(@all, @nesting.sections[id]))
  }

// The section around each hole, the one around each section, and each section's gate.
pub spec data Nesting { holes: List<SectionId?>, sections: List<SectionId?>, gates: List<GateId> }

// There's only the root hole, which is in no section.
internal fn Sections.new() -> Sections {
  claim result.is_new()

  Sections { all: [], nesting: proof_only(Nesting { holes: [none], sections: [], gates: [] }) }
}

internal fn Sections.has_failed(self, id: SectionId) -> Bool { @all[id].has_failed }

internal fn Sections.add_hole(edit self, hole: HoleId, around: SectionId?) {
  proved require hole == @nesting.holes.size and @nesting.has(around)
  claim @has_added_hole(around, old self)
  claim never panics

  if around is some(id) { @all[id].members.push(:hole(hole)) }
  @nesting = proof_only(Nesting { ..@nesting, holes: @nesting.holes + [around] })
}

internal fn Sections.add(edit self, around: SectionId?, _gate: GateId) -> SectionId {
  proved require @nesting.has(around)
  claim result == old @nesting.gates.size and @has_added(around, _gate, old self)
  claim never panics

  section = @all.size
  if around is some(id) { @all[id].members.push(:section(section)) }
  @all.push(Section { is_lost: around is some(id) and @all[id].is_lost })
  @nesting = proof_only(@nesting.with_section(around, _gate))
  section
}

// Marks a section as failed, and returns the holes that are lost with it, oldest first. What was
// lost earlier is skipped, so all the failures together visit each member once.
internal fn Sections.mark_failed(edit self, failed: SectionId) -> List<HoleId> {
  proved require @nesting.has(failed)
  claim @has_just_failed(failed, result, old self)
  claim never panics
  claim terminates

  @all[failed].has_failed = true
  spec before = @all
  var holes = List<HoleId>(), reached: List<Member> = [:section(failed)]
  while reached.pop() is some(member) {
    decreases (@all.count(section => not section.is_lost), reached.size)
    invariant only_lost(before, @all)
    invariant every hole in holes { is_marked_lost(@all, @nesting.around(:hole(hole))) }
    invariant every other in reached {
      other == :section(failed) or is_marked_lost(@all, @nesting.around(other))
    }

    invariant every id, section in @all {
      (section.is_lost or reached.has(:section(id)))
        == (section.has_failed or is_marked_lost(@all, @nesting.sections[id]))
    }

    invariant every hole, around in @nesting.holes {
      if is_marked_lost(@all, around) {
        is_marked_lost(before, around) or holes.has(hole) or reached.has(:hole(hole))
      }
    }

    match member {
      :hole(hole) => holes.push(hole)
      :section(id) => if not @all[id].is_lost {
        @all[id].is_lost = true
        reached.extend(@all[id].members)
      }
    }
  }

  holes.sorted()
}

// The claims here and in the sender are written in these terms.

pub spec fn Nesting.has(self, section: SectionId?) -> Bool {
  if section is some(id) { id < @gates.size } else { true }
}

pub spec fn Nesting.has_member(self, member: Member) -> Bool {
  match member {
    :hole(id) => id < @holes.size
    :section(id) => id < @sections.size
  }
}

pub spec fn Nesting.around(self, member: Member) -> SectionId? {
  match member {
    :hole(id) => @holes.get(id) else none
    :section(id) => @sections.get(id) else none
  }
}

pub spec fn Nesting.with_section(self, around: SectionId?, gate: GateId) -> Nesting {
  Nesting { holes: @holes, sections: @sections + [around], gates: @gates + [gate] }
}

pub spec fn Nesting.extends(self, before: Nesting) -> Bool {
  before.holes.is_prefix_of(@holes)
    and before.sections.is_prefix_of(@sections)
    and before.gates.is_prefix_of(@gates)
}

pub spec fn Sections.is_new(self) -> Bool { @nesting.holes == [none] and @nesting.gates.size == 0 }

// Whether each section has failed, and whether each is lost.
pub spec fn Sections.failed(self) -> [Bool] { @all.map(section => section.has_failed) }
pub spec fn Sections.lost(self) -> [Bool] { @all.map(section => section.is_lost) }

pub spec fn is_lost(lost: [Bool], section: SectionId?) -> Bool {
  section is some(id) and lost.get(id) == true
}

pub spec fn Sections.has_lost(self, member: Member) -> Bool {
  is_lost(@lost(), @nesting.around(member))
}

pub spec fn Sections.keeps_lost(self, before: Sections) -> Bool {
  every id, was_lost in before.lost() { not was_lost or @lost().get(id) == true }
}

pub spec fn Sections.has_added_hole(self, around: SectionId?, before: Sections) -> Bool {
  @nesting == Nesting { ..before.nesting, holes: before.nesting.holes + [around] }
    and @failed() == before.failed()
    and @lost() == before.lost()
}

pub spec fn Sections.has_added(self, around: SectionId?, gate: GateId, before: Sections) -> Bool {
  @nesting == before.nesting.with_section(around, gate)
    and @failed() == before.failed() + [false]
    and @lost() == before.lost() + [is_lost(before.lost(), around)]
}

// These holes are lost, and include all that weren't before.
pub spec fn Sections.has_just_failed(
  self,
  section: SectionId,
  holes: [HoleId],
  before: Sections,
) -> Bool {
  @nesting == before.nesting
    and section < before.failed().size
    and @failed() == before.failed().with_item_at(section, true)
    and @keeps_lost(before)
    and is_lost(@lost(), section)
    and (every hole in holes { @has_lost(:hole(hole)) })
    and every hole, around in @nesting.holes {
      if is_lost(@lost(), around) {
        holes.any(id => id == hole) or is_lost(before.lost(), around)
      }
    }
}

// Since `before`, holes and sections have only been added, all inside this one.
pub spec fn Sections.has_grown(self, around: SectionId?, before: Sections) -> Bool {
  @nesting.extends(before.nesting)
    and before.lost().is_prefix_of(@lost())
    and before.failed().is_prefix_of(@failed())
    and (every id in before.failed().size..@failed().size { not @failed()[id] })
    and every hole in before.nesting.holes.size..@nesting.holes.size {
      is_lost(@lost(), @nesting.holes[hole]) == is_lost(before.lost(), around)
    }
}

spec fn is_marked_lost(all: [Section], section: SectionId?) -> Bool {
  section is some(id) and id < all.size and all[id].is_lost
}

// Each section lists just its own members.
spec fn lists_members(all: [Section], nesting: Nesting) -> Bool {
  (every id, section in all {
    every member in section.members { nesting.around(member) == id }
  })
    and (every hole, around in nesting.holes {
      if around is some(id) {
        id < all.size and all[id].members.any(member => member is :hole(own) and own == hole)
      }
    })
    and every inner, around in nesting.sections {
      if around is some(id) {
        id < all.size and all[id].members.any(member => member is :section(own) and own == inner)
      }
    }
}

// The only difference is that some sections have been lost.
spec fn only_lost(before: [Section], now: [Section]) -> Bool {
  now.size == before.size and every id, section in before {
    identical(now[id], Section { ..section, is_lost: section.is_lost or now[id].is_lost })
  }
}
