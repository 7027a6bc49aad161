// Knows what's inside each section, so that one that fails can find its holes.

import ./schedule { HoleId }

pub type SectionId = Size

// A hole or a section is a member of the nearest section around it, if there is one.
pub type Member = hole(HoleId) | section(SectionId)

type Section {
  members: List<Member> = [],
  has_failed: Bool = false,
  // It has failed, or one around it has.
  is_lost: Bool = false,
}

pub type Sections { all: List<Section> }

internal fn Sections.new() -> Sections { Sections { all: [] } }

internal fn Sections.has_failed(self, id: SectionId) -> Bool { @all[id].has_failed }

internal fn Sections.add_hole(edit self, hole: HoleId, around: SectionId?) {
  if around is some(id) { @all[id].members.push(:hole(hole)) }
}

internal fn Sections.add(edit self, around: SectionId?) -> SectionId {
  section = @all.size
  if around is some(id) { @all[id].members.push(:section(section)) }
  @all.push(Section {})
  section
}

// Marks a section as failed, and returns the holes that are lost with it, oldest first. What was
// lost earlier is skipped, so all the failures together visit each member once.
internal fn Sections.mark_failed(edit self, failed: SectionId) -> List<HoleId> {
  @all[failed].has_failed = true
  var holes = List<HoleId>(), reached: List<Member> = [:section(failed)]
  while reached.pop() is some(member) {
    match member {
      :hole(hole) => holes.push(hole)
      :section(id) => if not @all[id].is_lost {
        @all[id].is_lost = true
        reached.extend(@all[id].members)
      }
    }
  }

  holes.sorted()
}
