// Knows the holes by name, and enters the trees that fill them in the schedule.
//
// Its functions are internal, as are the backlog's and the schedule's. A `proved require` on a pub
// function would have to be proved again by every program that imports the package.

part position
part proofs/layout, proofs/groups, proofs/outer, proofs/fills, proofs/scopes, proofs/failures

import ./dropped { Dropped }
import ./future { Future }
import ./held { Fill, Held, Notice, are_behind, are_in, has_holes, is_gated }
import ./message { are_distinct }
import ./rules {
  Draft, Grouping, Shape, are_ready, can_reveal, draft, draft_of_hole, drafts, has_no_hole,
  has_same_draft, have_uncovered_hole, fails_section, failure_stays, finished,
  have_uncovered_failure, is_stub_of, keeps_failures, only_holes_are_wanted, wants, notice_is_ready,
  in_turns, only_holes_matter, revealed,
}
import ./schedule {
  GateId, HoleId, Schedule, Wiring, open_gates_have_no_holes, opens_when_clear, root_gate,
  root_hole,
}
import ./sections { Nesting, SectionId, Sections, is_lost }
import ./tree { Answer, Answers, Tree, hole_names, holes_in }

pub type Layout<T: Owned> {
  // Every name that has been used. A filled hole stays, so that its name can't be used again.
  holes: Map<Text, Hole> = Map(),
  // The page, and the answers that have been accepted, as the caller gave them.
  pub readonly page: ProofOnly<List<Tree<T>>>,
  pub readonly answers: ProofOnly<Answers<T>> = proof_only(SpecMap()),
  // Each section, by its id.
  sections: ProofOnly<List<Section<T>>> = proof_only([]),
}
  claim every name, _ in @answers { @holes.has(name) }
  // Every hole but the root has a name.
  claim every i, entry in @holes.entry_list() { entry.value.id == i + 1 }

// A hole, and where the trees that fill it will stand.
type Hole { id: HoleId, position: Position }

spec data Section<T: Owned> { around: SectionId?, content: List<Tree<T>> }

// Why a tree, a fill or a failure was refused. Each case has the hole's name.
pub type HoleError =
  | unknown_hole(Text)
  | already_filled(Text)
  // Another hole has or had this name. If names could be reused, a repeated fill would land in the
  // wrong hole, and the order of the fills could decide which tree arrives.
  | duplicate_name(Text)

pub HoleError is Shown {
  fn text(self) -> Text {
    match self {
      :unknown_hole(name) => "there is no hole named \"{name}\""
      :already_filled(name) => "the hole \"{name}\" is already filled"
      :duplicate_name(name) => "two holes are named \"{name}\""
    }
  }
}

// Enters the whole tree in a new schedule, as the fill of the root hole.
internal fn Layout.start(edit schedule: Schedule, take trees: List<Tree<T>>) -> (Layout<T>, Fill<T>)
    fails HoleError {
  proved require schedule.is_new()
  claim succeeds == are_distinct(hole_names(old trees))
  claim if succeeds {
    result.0.matches(schedule)
      and result.1.is_entered(schedule, old schedule)
      and result.0.names() == hole_names(old trees)
      and result.0.answers.is_empty()
      and identical(result.0.page, old trees)
      and result.1.hole == root_hole
      and result.0.ledger(schedule.sections).is_settled()
      and every future: Future<T> {
        if result.0.allows(future, schedule) {
          future.shows_fill(root_hole, result.1.content, schedule.hole_gates())
        }
      }
  }

  claim never panics except ["deep recursion"]

  var layout = Layout<T> { page: proof_only(trees) }
  spec empty = layout.stage(schedule)
  layout.check_names(trees, Dropped.new())
  root = Hole { id: root_hole, position: Position { spot: :inside(root_gate) } }
  fill = layout.fill_hole(edit schedule, root, trees)
  proof page_keeps_rules(fill.content, empty, layout.stage(schedule))
  (layout, fill)
}

// Enters the trees that fill a hole. If it fails, nothing has changed.
internal fn Layout.fill(
  edit self,
  edit schedule: Schedule,
  name: Str,
  take trees: List<Tree<T>>,
  _has_failed: Bool,
  dropped: Dropped,
) -> Fill<T> fails HoleError {
  spec answer = Answer { trees: old trees, has_failed: _has_failed }

  proved require @matches(schedule)
  claim succeeds
    == ((old self).is_unfilled(name) and (old self).has_room_for(hole_names(old trees), dropped))
  claim if fails {
    identical(self, old self) and identical(schedule, old schedule)
  }

  claim if succeeds {
    @matches(schedule)
      and result.is_entered(schedule, old schedule)
      and @ledger(schedule.sections)
        .has_entered(name, answer, (old self).ledger((old schedule).sections))
      and identical(@page, old @page)
      and every future: Future<T> {
        if @allows(future, schedule) {
          (old self).allows(future, old schedule)
            and future.shows_fill(result.hole, result.content, schedule.hole_gates())
        }
      }
  }

  claim never panics except ["deep recursion"]

  hole = @unfilled_hole(schedule, name) else fail @refusal(name)
  @check_names(trees, dropped)
  @answers = proof_only(@answers.with_entry(name, answer))
  spec marked = @stage(schedule)
  fill = @fill_hole(edit schedule, hole, trees)
  proof fill_keeps_rules(
    name,
    hole,
    answer,
    fill.content,
    (old schedule).hole_gates(),
    (old self).stage(old schedule),
    marked,
    @stage(schedule),
  )
  proof stays_nested(name, answer, old self, self)
  proof enters_in_ledger(name, answer, old self, (old schedule).sections, self, schedule.sections)
  proof stays_all_scoped(name, answer, old self, self)
  fill
}

fn Layout.unfilled_hole(self, schedule: Schedule, name: Str) -> Hole? {
  proved require @matches(schedule)
  claim (result is not none) == @is_unfilled(name)
  claim if result is not none { @holes.get(name) == result }

  hole = try @holes.get(name)
  if schedule.is_filled(hole.id) { none } else { hole }
}

// Why there's no unfilled hole of this name.
internal fn Layout.refusal(self, name: Str) -> HoleError {
  if @holes.has(name) { :already_filled(name) } else { :unknown_hole(name) }
}

// Returns the names of the holes that are still to be filled, oldest first.
internal fn Layout.unfilled_holes(self, schedule: Schedule) -> List<Text> {
  proved require @matches(schedule)
  claim result == @names().filter(name => not @answers.has(name))
  claim result.is_empty() == schedule.is_all_filled() by { every_id_has_a_name(self) }

  ids = schedule.unfilled_holes()
  proof names_the_unfilled(@names(), @answers, ids)
  ids.map(id => @name_of(id))
}

internal fn Layout.name_of(self, hole: HoleId) -> Text { @holes.key_at(hole - 1) }

// Returns the section that fails if this hole does.
internal fn Layout.section_that_needs(self, name: Str) -> SectionId? {
  (try @holes.get(name)).position.scope.needed_by()
}

internal fn Layout.is_wanted(self, schedule: Schedule, name: Str) -> Bool {
  proved require @matches(schedule)
  claim result == @is_unfilled(name)

  @holes.get(name) is some(hole) and not schedule.is_filled(hole.id)
}

fn Layout.fill_hole(
  edit self,
  edit schedule: Schedule,
  hole: Hole,
  take trees: List<Tree<T>>,
) -> Fill<T> {
  proved require @can_hold(hole_names(trees), hole.position, schedule)
  proved require hole.is_entered(schedule.hole_gates()) and not schedule.is_filled(hole.id)
  proved require @plan().can_enter(hole.position, schedule.sections.nesting)
  proved require schedule.sections.nesting.holes.get(hole.id) == some(hole.position.scope.section)
  proved require @has_filled(schedule.filled().with_item_at(hole.id, true))
  claim @is_wired(schedule.hole_gates(), schedule.links()) and @has_filled(schedule.filled())
  claim @has_outer_gates(schedule.outer_gates())
  claim @plan()
    .has_grown(hole.position.scope, schedule.sections, (old self).plan(), (old schedule).sections)
  claim @plan().has_scoped_all(old trees, hole.position.scope, hole.position.spot.grouping())
  claim result.hole == hole.id and result.is_entered(schedule, old schedule)
  claim @stage(schedule)
    .has_entered((old self).stage(old schedule), hole.position, result.content, old trees)
  claim never panics except ["deep recursion"]

  content = @hold_all(edit schedule, trees, hole.position)

  // This comes last, so that the gate can't open before the new holes are counted.
  schedule.fill(hole.id)
  Fill { hole: hole.id, content }
}

internal fn Layout.check_names(self, trees: [Tree<T>], dropped: Dropped) fails HoleError {
  claim succeeds == @has_room_for(hole_names(trees), dropped)

  var new_names = Set<Text>()
  for at, name in holes_in(trees) {
    invariant new_names.keys() == hole_names(trees)[..at]
    invariant @has_room_for(new_names.keys(), dropped)

    if @holes.has(name) or dropped.has(name) or not new_names.add(name) {
      fail :duplicate_name(name)
    }
  }
}

fn Layout.hold_all(
  edit self,
  edit schedule: Schedule,
  take trees: List<Tree<T>>,
  position: Position,
) -> List<Held<T>> {
  spec before = (old self).stage(old schedule)

  proved require @can_hold(hole_names(trees), position, schedule)
  proved require @plan().can_enter(position, schedule.sections.nesting)
  claim @plan()
    .has_grown(position.scope, schedule.sections, (old self).plan(), (old schedule).sections)
  claim @plan().has_scoped_all(old trees, position.scope, position.spot.grouping())
  claim are_in(result, position.scope.section, schedule.sections.nesting)
  claim @has_added(hole_names(old trees), old self)
    and has_grown(schedule, position.spot, old schedule)
  claim @is_free(position.spot, schedule)
  claim has_holes(result, (old schedule).hole_count(), schedule.hole_count())
  claim every item in result { fits(item, position.spot, schedule.wiring()) }
  claim result.size == (old trees).size
  claim @stage(schedule).holds_all(before, position.spot, position.outer, result, old trees)
  claim never panics except ["deep recursion"]

  var held = List<Held<T>>()
  for at, tree in take trees {
    invariant @has_added(hole_names((old trees)[..at]), old self)
    invariant has_grown(schedule, position.spot, old schedule) and @is_free(position.spot, schedule)
    invariant has_holes(held, (old schedule).hole_count(), schedule.hole_count())
    invariant held.size == at
      and every item in held { fits(item, position.spot, schedule.wiring()) }
    invariant @stage(schedule).holds_all(before, position.spot, position.outer, held, old trees)
    invariant @plan()
      .has_grown(position.scope, schedule.sections, (old self).plan(), (old schedule).sections)
    invariant @plan().has_scoped_all((old trees)[..at], position.scope, position.spot.grouping())
    invariant are_in(held, position.scope.section, schedule.sections.nesting)

    prove hole_names(old trees)
      == hole_names((old trees)[..at]) + tree.names() + hole_names((old trees)[at + 1..])

    spec earlier = @stage(schedule)

    // allow(deep-input): it goes only as deep as the tree that the caller built.
    next = @hold(edit schedule, tree, position.of_sibling(at))
    proof holds_one_more(old trees, held, next, position, before, earlier, @stage(schedule))
    held.push(next)
  }

  held
}

// Enters a tree in the schedule. Its position decides its gate, and where its parts stand.
fn Layout.hold(
  edit self,
  edit schedule: Schedule,
  take tree: Tree<T>,
  position: Position,
) -> Held<T> {
  spec before = (old self).stage(old schedule)

  proved require @can_hold(tree.names(), position, schedule)
  proved require @plan().can_enter(position, schedule.sections.nesting)
  claim @plan()
    .has_grown(position.scope, schedule.sections, (old self).plan(), (old schedule).sections)
  claim @plan().has_scoped(old tree, position.scope, position.spot.grouping())
  claim result.is_in(position.scope.section, schedule.sections.nesting)
  claim @has_added((old tree).names(), old self)
    and has_grown(schedule, position.spot, old schedule)
  claim @is_free(position.spot, schedule)
  claim has_holes([result], (old schedule).hole_count(), schedule.hole_count())
  claim fits(result, position.spot, schedule.wiring())
  claim @stage(schedule).holds(before, position.spot, position.outer, result, old tree)
  claim never panics except ["deep recursion"]
  claim terminates

  gate = position.spot.choose_gate(edit schedule, tree)
  spec var gated = @stage(schedule)
  held: Held<T> = match take tree {
    :leaf(value) => position.spot.wrap(gate, Held.node(value, []))
    :node(value, children) => {
      content = @hold_all(edit schedule, children, position.in_node(gate))
      prove are_behind([Held.node(value, content)], gate, schedule.wiring())
      position.spot.wrap(gate, Held.node(value, content))
    }
    :hole(name) => {
      hole = Hole.enter(edit schedule, gate, position)
      @holes[name] = hole
      position.spot.wrap(gate, Held<T>.hole(hole.id))
    }
    :boundary(fallback, content) => {
      :boundary(gate, fallback, @hold_all(edit schedule, content, position.in_boundary(gate)))
    }
    :section(fallback, notice, content) => {
      section = schedule.add_section(position.scope.section, gate)
      @sections = proof_only(@sections + [Section { around: position.scope.section, content }])
      spec gated = @stage(schedule)
      parts = @hold_all(edit schedule, content, Position.in_section(gate, section))
      :boundary(gate, fallback, [:fallible(section, Notice.of(notice), parts)])
    }
    :together(parts) => :group(@hold_all(edit schedule, parts, position.in_together_group(gate)))
    :in_order(parts) => :group(@hold_all(edit schedule, parts, position.in_ordered_group(gate)))
  }

  prove held.is_in(position.scope.section, schedule.sections.nesting) by { cases old tree }
  prove @is_free(position.spot, schedule) by { cases old tree }
  prove has_grown(schedule, position.spot, old schedule) by { cases old tree }
  prove @plan().has_scoped_sections(old @sections.size) by { cases old tree }
  prove fits(held, position.spot, schedule.wiring()) by { cases old tree }
  proof holds_by_parts(old tree, held, position, gate, before, gated, @stage(schedule))
  held
}

// Enters a hole that stands at this position, behind this gate.
fn Hole.enter(edit schedule: Schedule, gate: GateId, position: Position) -> Hole {
  proved require schedule.sections.nesting.has(position.scope.section)
  proved require if position.spot is :in_order(end) { schedule.can_insert_before(end) }
  claim has_grown(schedule, position.spot, old schedule)
  claim schedule.sections.has_grown(position.scope.section, (old schedule).sections)

  id = schedule.add_hole(gate, position.outer, position.scope.section)

  // In an ordered group, the fill's trees get a chain of their own, between the hole's gate and the
  // next child's.
  :in_order(end) = position.spot else return Hole { id, position }
  Hole { id, position: Position { ..position, spot: :in_order(schedule.insert_gate(end)) } }
}

// The claims above are written in these terms.

// The names of all the holes, filled or not, oldest first.
pub spec fn Layout.names(self) -> [Text] { @holes.keys() }

pub spec fn Layout.is_unfilled(self, name: Str) -> Bool {
  @names().has(name) and not @answers.has(name)
}

// These names are all different, and none is taken.
pub spec fn Layout.has_room_for(self, names: [Text], dropped: Dropped) -> Bool {
  are_distinct(@names() + names) and every name in names { not dropped.answers.has(name) }
}

// This is the schedule that the layout's trees were entered in.
pub spec fn Layout.matches(self, schedule: Schedule) -> Bool {
  @is_wired(schedule.hole_gates(), schedule.links())
    and @has_filled(schedule.filled())
    and @has_outer_gates(schedule.outer_gates())
    and @stage(schedule).is_ordered()
    and @is_nested()
    and @plan().matches(schedule.sections.nesting)
    and @is_all_scoped()
    and every future: Future<T> {
      if @allows(future, schedule) {
        future.opens(root_gate) == can_reveal(drafts(@page, future.answers))
      }
    }
}

// This future has the answers so far and perhaps more, and its gates and holes follow from those.
pub spec fn Layout.allows(self, future: Future<T>, schedule: Schedule) -> Bool {
  @stage(schedule).allows(future)
}

// What each hole shows now, by its id.
pub spec fn Layout.hole_views(self) -> [[Shape<T>]] {
  [revealed(drafts(@page, @answers))] + @holes.entry_list().map(entry => {
    draft_of_hole(entry.key, @answers).view(entry.value.position.spot.is_in_group())
  })
}
