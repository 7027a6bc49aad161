// What the sender's claims about futures say of the present.

part of sender

// The future in which nothing more has happened.
pub spec fn present<T: Owned>(sender: Sender<T>) -> Future<T> {
  opaque

  start = Future<T> {
    fills: sender.fills(),
    opened: sender.schedule.opened(),
    holes: sender.layout.hole_views(),
    places: [],
  }

  Future { ..start, places: sender.backlog.promises.map(promise => promise.view(start)) }
}

// The root's place shows what the rules say, and those that a flush left waiting show nothing.
pub proof fn present_keeps_rules<T: Owned>(sender: Sender<T>) {
  spec now = present(sender)

  claim allows(sender, now)
  claim identical(now.of_place(root) else [], page_view(drafts(sender.page(), sender.fills())))
  claim every place: Place {
    if sender.is_flushed() and sender.awaits(place) { now.of_place(place) is none }
  }

  present_is_allowed(sender.layout, sender.schedule, now)
  prove sender.backlog.has_places_of(now)
}

pub proof fn last_fill_leaves_no_hole<T: Owned>(sender: Sender<T>) {
  require every name in hole_names(sender.page()) { sender.names().has(name) }
  require every name in sender.names() { sender.fills().has(name) }
  claim has_no_hole(drafts(sender.page(), sender.fills()))

  leaves_no_hole(sender.layout, sender.schedule, sender.page())
}
