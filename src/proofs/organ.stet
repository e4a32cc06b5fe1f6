// What a block's events do to the organ, with no mention of sound, and why that leaves it just one
// state to end in. In each `has_` function, `self` is the organ afterward.
part of organ

// Only the keys have traveled, and the mixer has followed them.
spec fn Organ.has_waited(self, before: Organ, until: Size) -> Bool {
  opaque
  @keyboard.has_advanced(before.keyboard, until)
    and @mixer.positions == before.mixer.positions
    and (@percussion, @rotors, @stagger) == (before.percussion, before.rotors, before.stagger)
}

spec fn Organ.has_applied(self, before: Organ, event: Event) -> Bool {
  opaque
  before.applied(event) == self
}

// A claim can't call `apply`, which edits. To a proof, this is none if that would panic.
fn Organ.applied(self, event: Event) -> Organ? {
  var organ = copy self
  _ = organ.apply(event, _ => {})
  organ
}

// It has waited for each event in turn, and applied it.
spec fn Organ.has_taken(self, before: Organ, events: [Event]) -> Bool {
  event = events.last() else return self == before
  any earlier: Organ {
    earlier.has_taken(before, events[..events.size - 1]) and @has_taken_one(earlier, event)
  }
}

spec fn Organ.has_taken_one(self, before: Organ, event: Event) -> Bool {
  any ready: Organ {
    ready.has_waited(before, event.frame) and @has_applied(ready, event)
  }
}

// It has then waited for the end of the block.
spec fn Organ.has_run(self, before: Organ, events: [Event]) -> Bool {
  @now() == before.now() + block_size
    and any earlier: Organ { earlier.has_taken(before, events) and @has_finished(earlier) }
}

spec fn Organ.has_finished(self, before: Organ) -> Bool {
  any ready: Organ {
    ready.has_waited(before, @now()) and self == ready.without_inaudible()
  }
}

fn Organ.without_inaudible(self) -> Organ {
  var organ = copy self
  organ.percussion.forget_inaudible(@now())
  organ
}

// And its rotors have taken the block's steps.
spec fn Organ.has_played(self, before: Organ, events: [Event]) -> Bool {
  any ran: Organ {
    ran.has_run(before, events)
      and @rotors.have_stepped(ran.rotors)
      and self == Organ { ..ran, rotors: @rotors }
  }
}

proof fn a_wait_ends_one_way(before: Organ, until: Size, a: Organ, b: Organ) {
  about a.has_waited(before, until), b.has_waited(before, until)

  require a.has_waited(before, until), b.has_waited(before, until)

  claim a == b

  keyboard.advancing_ends_one_way(before.keyboard, until, a.keyboard, b.keyboard)
}

proof fn events_end_one_way(before: Organ, events: [Event], a: Organ, b: Organ) {
  about a.has_taken(before, events), b.has_taken(before, events)
  claim if a.has_taken(before, events) and b.has_taken(before, events) { a == b }

  if events.size > 0 {
    earlier = events[..events.size - 1]
    prove every c: Organ {
      every d: Organ {
        if c.has_taken(before, earlier) and d.has_taken(before, earlier) { c == d }
      }
    } by {
      events_end_one_way(before, earlier, c, d)
    }
  }
}

// A part of the file starts from an organ that skipped all that came before. This says that nobody
// could tell, and is only here to be proved.
pub fn skipping_is_playing(
  organ: Organ,
  events: [Event],
  edit wheels: Wheels,
  edit sound: Sound,
) -> ProofOnly<Bool> {
  claim result

  var played = copy organ, skipped = copy organ
  _ = played.play_block(events, edit wheels, edit sound)
  skipped.skip_block(events)
  proof_only(played == skipped)
}
