// Remembers the holes that are no longer wanted, since each may still get one late answer. That
// includes the holes in late fills, which the layout never enters.

pub type LateAnswer = may_come | has_come
pub type Dropped { pub readonly answers: Map<Text, LateAnswer> }

internal fn Dropped.new() -> Dropped { Dropped { answers: Map() } }
internal fn Dropped.has(self, name: Str) -> Bool { @answers.has(name) }
internal fn Dropped.awaits(self, name: Str) -> Bool { @answers.get(name) is some(:may_come) }
internal fn Dropped.add(edit self, name: Str) { @answers[name] = :may_come }

// Notes that a hole has had its late answer, and drops the holes that were in that.
internal fn Dropped.mark_answered(edit self, name: Str, inner: [Text]) {
  claim @has_answered(name, inner, old self)

  @answers[name] = :has_come
  for at, other in inner {
    invariant @has_answered(name, inner[..at], old self)

    @add(other)
  }
}

pub spec fn Dropped.has_answered(self, name: Str, inner: [Text], before: Dropped) -> Bool {
  every other: Text {
    if inner.has(other) {
      @answers.get(other) is some(:may_come)
    } else if other == name {
      @answers.get(other) is some(:has_come)
    } else {
      @answers.get(other) == before.answers.get(other)
    }
  }
}
