// The path of one copy of a key, from hand to hand.
import ./agency { Handover, Holder }
import ./calendar { Calendar }
import ./meetings { is_at }
import ./week { Instant, Period }

// The key starts with `origin` at `since`.
pub type Trail {
  pub readonly origin: Holder,
  pub readonly since: Instant,
  pub readonly handovers: List<Handover> = [],
}
  // Only the one who got the key last can give it away.
  claim every i, handover in @handovers {
    handover.from == if i == 0 { @origin } else { @handovers[i - 1].to }
  }
  // Time only runs forward.
  claim every i, handover in @handovers {
    @since <= handover.at and every j in 0..i { @handovers[j].at <= handover.at }
  }

pub fn Trail.new(origin: Holder, since: Instant) -> Trail { Trail { origin, since } }

pub fn Trail.last_holder(self) -> Holder { @handovers.last()?.to else @origin }

pub fn Trail.last_moved(self) -> Instant { @handovers.last()?.at else @since }

pub fn Trail.add(edit self, handover: Handover) {
  require handover.from == @last_holder() and handover.at >= @last_moved()

  @handovers.push(handover)
}

// Who has the key as the minute `at` begins, before any handover in that minute.
pub fn Trail.holder_at(self, at: Instant) -> Holder {
  @handovers.last_where(handover => handover.at < at)?.to else @origin
}

// Whether `holder` gets the key before the period starts, and keeps it to the end.
pub fn Trail.stays_with(self, holder: Holder, period: Period) -> Bool {
  claim if result {
    every at in period.start..=period.end { @holder_at(at) == holder }
  }

  @holder_at(period.start) == holder
    and not @handovers.any(handover => period.start <= handover.at < period.end)
}

// At every handover, the giver and the receiver are both on the spot.
pub spec fn Trail.is_possible(self, calendar: Calendar) -> Bool {
  every handover in @handovers {
    is_at(calendar, handover.from, handover.site, handover.at)
      and is_at(calendar, handover.to, handover.site, handover.at)
  }
}

// How many of this key a holder has after the first `done` handovers, if they count what they've
// been given and what they've given away.
pub spec fn Trail.in_pocket(self, holder: Holder, done: Int) -> Int {
  if done <= 0 or done > @handovers.size {
    return if holder == @origin { 1 } else { 0 }
  }

  handover = @handovers[done - 1]
  received = if handover.to == holder { 1 } else { 0 }
  given = if handover.from == holder { 1 } else { 0 }
  @in_pocket(holder, done - 1) + received - given
}

// After any number of handovers, one holder has the key, and nobody else has it or owes it.
pub proof fn key_is_in_one_place(trail: Trail, done: Size, holder: Holder) {
  require done <= trail.handovers.size

  spec keeper = if done == 0 { trail.origin } else { trail.handovers[done - 1].to }
  claim trail.in_pocket(holder, done) == if holder == keeper { 1 } else { 0 }

  if done > 0 { key_is_in_one_place(trail, done - 1, holder) }
}
