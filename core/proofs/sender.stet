// The terms that only the state's claims use, and what claims about futures say of the present.

part of sender

spec fn State.ledger(self) -> Ledger<T> { @layout.ledger(@schedule.sections) }

spec fn State.allows(self, future: Future<T>) -> Bool {
  @layout.allows(future, @schedule)
    and future.keeps_open(@schedule.opened())
    and future.keeps_outcomes(@schedule)
    and @backlog.has_places_of(future)
}

// Nothing has been sent since `before`, and no new future has been allowed.
spec fn State.follows(self, before: State<T>) -> Bool {
  @schedule.has_places_of(before.schedule)
    and identical(@layout.page, before.layout.page)
    and every future: Future<T> {
      if @allows(future) { before.allows(future) }
    }
}

spec fn State.is_taken(self, name: Str) -> Bool {
  @layout.names().has(name) or @dropped.answers.has(name)
}

spec fn State.can_answer(self, name: Str) -> Bool {
  @layout.is_unfilled(name) or @dropped.answers.get(name) is some(:may_come)
}

// Since `before`, this hole has had its answer, which took these names.
spec fn State.has_answered(self, name: Str, names: [Text], before: State<T>) -> Bool {
  every other: Text {
    @is_taken(other) == (before.is_taken(other) or names.has(other))
      and @can_answer(other) == ((before.can_answer(other) and other != name) or names.has(other))
  }
}

// Just these holes have been dropped since `before`.
spec fn State.awaits_late(self, names: [Text], before: State<T>) -> Bool {
  every name: Text {
    if names.has(name) {
      @dropped.answers.get(name) is some(:may_come)
    } else {
      @dropped.answers.get(name) == before.dropped.answers.get(name)
    }
  }
}

// The only change since `before` is that some holes have been dropped, with this in their place.
spec fn State.has_given_up(self, answer: Answer<T>, before: State<T>) -> Bool {
  @layout.names() == before.layout.names()
    and (every name: Text {
      @ledger().has_lost(name) or not before.ledger().has_lost(name)
    })
    and every name: Text {
      if before.layout.is_unfilled(name) and not @layout.is_unfilled(name) {
        @ledger().agrees(name, answer) and @dropped.answers.get(name) is some(:may_come)
      } else {
        identical(@layout.answers.get(name), before.layout.answers.get(name))
          and @dropped.answers.get(name) == before.dropped.answers.get(name)
      }
    }
}

// The future in which nothing more has happened.
pub spec fn present<T: Owned>(sender: Sender<T>) -> Future<T> {
  opaque

  start = Future<T> {
    answers: sender.state.layout.answers,
    failed: sender.state.schedule.sections.failed(),
    opened: sender.state.schedule.opened(),
    holes: sender.state.layout.hole_views(),
    places: [],
  }

  Future { ..start, places: sender.state.backlog.promises.map(promise => promise.view(start)) }
}

// The root's place shows what the rules say, and those that a flush left waiting show nothing.
pub proof fn present_keeps_rules<T: Owned>(sender: Sender<T>, given: Answers<T>) {
  spec now = present(sender)

  require stands_for(sender, given)

  claim identical(drafts(sender.page(), now.answers), drafts(sender.page(), given))
  claim allows(sender, now)
  claim identical(now.of_place(root) else [], page_view(drafts(sender.page(), given)))
  claim every place: Place {
    if sender.is_flushed() and sender.awaits(place) { now.of_place(place) is none }
  }

  has_the_given_tree(sender.state.layout, sender.state.schedule, given)
  present_is_settled(sender.state.layout, sender.state.schedule, now)
  present_is_allowed(sender.state.layout, sender.state.schedule, now)
  prove sender.state.backlog.has_places_of(now)
}

pub proof fn wants_the_unfilled<T: Owned>(sender: Sender<T>, given: Answers<T>) {
  require stands_for(sender, given)
  claim every name: Text {
    sender.is_unfilled(name) == wants(drafts(sender.page(), given), name)
  }

  has_the_given_tree(sender.state.layout, sender.state.schedule, given)
}
