// Enters fills and failures. A failure takes several steps, so a sender's own claims don't hold
// between these calls.

part of sender

type State<T: Owned> {
  schedule: Schedule,
  layout: Layout<T>,
  backlog: Backlog<T>,
  dropped: Dropped = Dropped.new(),
}
  claim @layout.matches(@schedule) and @backlog.matches(@schedule)
  // The fills that the backlog keeps are the ones that the layout was given.
  claim every future: Future<T> {
    if @layout.allows(future, @schedule) { @backlog.has_fills_of(future, @schedule.hole_gates()) }
  }
  claim every name: Text {
    not (@dropped.answers.has(name) and @layout.is_unfilled(name))
  }

// These two take a caller's answer, which is late if its hole has been dropped. The sender's calls
// of the same names have their claims.
fn State.fill(edit self, name: Str, take trees: List<Tree<T>>) fails HoleError {
  proved require @ledger().is_settled()

  if @dropped.has(name) { return @answer_late(name, trees) }
  @enter(name, trees)
  proof fill_settles(name, old trees, (old self).ledger(), @ledger())
}

fn State.fail_hole(edit self, name: Str, take stand_in: List<Node<T>>) -> List<Text>
    fails HoleError {
  proved require @ledger().is_settled()

  if @dropped.has(name) {
    @answer_late(name, [])
    return []
  }

  // A section fails before the stand-in is entered, so a refusal has to come before both.
  if not @layout.is_wanted(@schedule, name) { fail @layout.refusal(name) }
  @enter_failure(name, stand_in)
}

// Puts a fill or a stand-in in an unfilled hole.
fn State.enter(edit self, name: Str, take trees: List<Tree<T>>, has_failed: Bool = false)
    fails HoleError {
  claim succeeds
    == ((old @layout).is_unfilled(name)
      and (old @layout).has_room_for(hole_names(old trees), @dropped))
  claim if fails { identical(self, old self) }
  claim if succeeds {
    @ledger().has_entered(name, Answer { trees: old trees, has_failed }, (old self).ledger())
  }

  claim if succeeds { @has_answered(name, hole_names(old trees), old self) }
  claim @follows(old self) and identical(@dropped, old @dropped)
  claim never panics except ["deep recursion"]

  spec before = @schedule
  fill = @layout.fill(edit @schedule, name, trees, has_failed, @dropped)
  @backlog.keep(fill, @schedule, proof_only(before))
}

// Fails an unfilled hole, and returns the names of those that it drops.
fn State.enter_failure(edit self, name: Str, take stand_in: List<Node<T>>) -> List<Text> {
  proved require @ledger().is_settled() and @layout.is_unfilled(name)
  claim @ledger().is_settled() and @follows(old self)
  claim @ledger().has_failed_hole(name, failure(old stand_in), result, (old self).ledger())
  claim @awaits_late(result, old self)
  claim never panics except ["deep recursion"]

  lost = @fail_section_of(name)
  spec marked = @ledger()
  @enter(name, trees_of(stand_in), has_failed: true) catch _ { panic("a stand-in has no holes") }
  spec filled = @ledger()
  names = @drop_holes(lost)
  proof failure_settles(
    name,
    failure(old stand_in),
    names,
    (old self).ledger(),
    marked,
    filled,
    @ledger(),
  )
  names
}

// Fails the section that needs this hole, if one does, and returns the holes that are lost with it.
fn State.fail_section_of(edit self, name: Str) -> List<HoleId> {
  proved require @layout.is_unfilled(name)
  claim @follows(old self) and identical(@dropped, old @dropped)
  claim @ledger().has_blamed(name, (old self).ledger()) and @ledger().has_lost_all(result)
  claim every i, other in @layout.names() {
    if @ledger().has_lost(other) {
      (old self).ledger().has_lost(other) or result.any(id => id == i + 1)
    }
  }

  claim never panics

  proof can_still_fail(@layout, @schedule, name)
  proof ids_stand_for_names(@layout, @schedule)
  section = @layout.section_that_needs(name) else return []
  @schedule.fail_section(section)
}

// Drops those of these holes that are unfilled, and returns their names.
fn State.drop_holes(edit self, lost: [HoleId]) -> List<Text> {
  proved require @ledger().has_lost_all(lost)
  claim @follows(old self) and @awaits_late(result, old self)
  claim @ledger().has_dropped(result, (old self).ledger())
  claim every hole in lost { @layout.answers.has(@layout.names()[hole - 1]) }
  claim never panics except ["deep recursion"]

  var names = List<Text>()
  for at, hole in lost {
    invariant @follows(old self) and @awaits_late(names, old self)
    invariant @ledger().has_dropped(names, (old self).ledger())
    invariant every done in lost[..at] { @layout.answers.has(@layout.names()[done - 1]) }

    proof ids_stand_for_names(@layout, @schedule)
    if @schedule.is_filled(hole) { continue }
    name = @layout.name_of(hole)
    @drop_hole(name)
    names.push(name)
  }

  names
}

// A dropped hole is filled with nothing, so that it holds nothing back.
fn State.drop_hole(edit self, name: Text) {
  proved require @layout.is_unfilled(name) and @ledger().has_lost(name)
  claim @follows(old self) and @awaits_late([name], old self)
  claim @ledger().has_dropped([name], (old self).ledger())
  claim never panics except ["deep recursion"]

  @enter(name, []) catch _ { panic("an empty fill has no holes") }
  @dropped.add(name)
}

// Fails a hole, unless it's already dropped, and leaves it open to a late answer.
fn State.abandon<T: Owned + Copy>(edit self, name: Text, stand_in: [Node<T>]) {
  proved require @ledger().is_settled()
  claim @ledger().is_settled() and @follows(old self) and not @layout.is_unfilled(name)
  claim @has_given_up(failure(stand_in), old self)
  claim every answer: Answer<T> {
    if answer.has_failed
        and stand_in.size == 0
        and (old @layout).section_that_needs(name) is not none {
      @has_given_up(answer, old self)
    }
  }

  claim never panics except ["deep recursion"]

  if not @layout.is_wanted(@schedule, name) { return }
  _ = @enter_failure(name, copy stand_in)
  @dropped.add(name)
}

// Takes a dropped hole's one answer, and drops the holes in it.
fn State.answer_late(edit self, name: Str, trees: [Tree<T>]) fails HoleError {
  proved require @dropped.has(name)
  claim succeeds
    == ((old self).can_answer(name) and @layout.has_room_for(hole_names(trees), old @dropped))
  claim if fails { identical(self, old self) }
  claim identical(@layout, old @layout)
    and identical(@schedule, old @schedule)
    and identical(@backlog, old @backlog)
  claim if succeeds { @has_answered(name, hole_names(trees), old self) }
  claim never panics except ["deep recursion"]

  if not @dropped.awaits(name) { fail :already_filled(name) }
  @layout.check_names(trees, @dropped)
  @dropped.mark_answered(name, holes_in(trees))
}
