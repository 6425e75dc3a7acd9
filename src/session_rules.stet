// The rules that `Session.step` claims, each followed by the terms that it uses. None of this is
// built. `was` is the session as the step began.
part of session

// Select before execute.

spec fn Session.selection_made_since(self, was: Session) -> Selection? {
  if @selector.selection == was.selector.selection { none } else { @selector.selection }
}

// Only the bytes of a select make a selection. It lasts for the timeout from now, and remembers how
// many stops there have been. Just after a long hold-up, it can only be of 0 W.
spec fn Session.may_select(self, made: Selection, received: Frame?, now: MonotonicTime) -> Bool {
  received is some(:numbered(_, _, payload))
    and asdu.is_select(payload, @settings.address, made.setpoint)
    and made.expires == now + @settings.select_timeout
    and last Site.stop_count returned stops
    and made.stops == stops
    and (made.setpoint.watts() == 0 or last Site.may_be_stale returned false)
}

// The battery is only told a value that this frame's bytes execute, and that this connection has
// selected. That selection hasn't expired, been ended by a stop or been used already, and the
// battery has first been brought up to date.
spec fn Session.may_execute(
  self,
  setpoint: Setpoint,
  received: Frame?,
  now: MonotonicTime,
) -> Bool {
  @selector.selection is some(held)
    and held.setpoint == setpoint
    and @is_execute_in_time(held, received, now)
    and has_outlasted_stops(held)
    and Site.execute never called
    and Site.advance(now) called
}

// And such an execute does reach the battery.
spec fn Session.has_tried_matching_execute(self, received: Frame?, now: MonotonicTime) -> Bool {
  if @selector.selection is some(held) and @is_execute_in_time(held, received, now) {
    Site.stop_count called and (Site.execute called or not has_outlasted_stops(held))
  } else {
    true
  }
}

spec fn Session.is_execute_in_time(
  self,
  held: Selection,
  received: Frame?,
  now: MonotonicTime,
) -> Bool {
  received is some(:numbered(_, _, payload))
    and asdu.is_execute(payload, @settings.address, held.setpoint)
    and now < held.expires
}

// It's of 0 W, or the station has counted no stop since it was made.
spec fn has_outlasted_stops(held: Selection) -> Bool {
  held.setpoint.watts() == 0 or (last Site.stop_count returned stops and stops == held.stops)
}

// Either ends the selection, even if the execute doesn't match it.
spec fn Session.is_execute_or_stopdt(self, received: Frame?) -> Bool {
  received == :control(:stopdt)
    or (received is some(:numbered(_, _, payload))
      and any setpoint: Setpoint { asdu.is_execute(payload, @settings.address, setpoint) })
}

spec fn numbered_in(frames: [Frame]) -> [Frame] {
  frames.filter(outgoing => outgoing is :numbered(_, _, _))
}

spec fn is_numbered_from(frames: [Frame], first: Int) -> Bool {
  every i, sent in frames {
    sent is :numbered(number, _, _) and number == (first + i) % 32_768
  }
}

spec fn items_chosen() -> Int {
  Outbox.next.calls.count(call => call.result is some(some(_)))
}

spec fn acknowledges(sent: Frame, next: Int) -> Bool {
  sent is :numbered(_, expects, _) | :acknowledgment(expects) and expects == next
}

// The link went from `before` to `after` by sending just these frames.
spec fn has_sent(before: Link, frames: [Frame], after: Link) -> Bool {
  is_numbered_from(frames, before.next_to_send)
    and after.next_to_send == (before.next_to_send + frames.size) % 32_768
    and match frames.last() {
      some(latest) => after.owed is none and acknowledges(latest, after.next_to_receive)
      none => after.owed == before.owed
    }
    and after.in_flight.size == before.in_flight.size + frames.size
    and before.in_flight.items().is_prefix_of(after.in_flight.items())
    and every i in before.in_flight.size..after.in_flight.size {
      after.in_flight[i].t1 is :unwritten
    }
}

// `frames`, which are the newest in flight, carry the events from `first` up to the outbox's next,
// in order. Each vouches for one more event if it carries that one, and otherwise for no more.
spec fn Session.has_carried(self, frames: [Frame], first: Int) -> Bool {
  frames.size <= @link.in_flight.size and {
    records = @link.in_flight.items()[@link.in_flight.size - frames.size..]
    @outbox.next_event == vouched_before(records, frames.size, first)
      and every i in 0..frames.size {
        next = vouched_before(records, i, first)
        records[i].events == next
          or (records[i].events == next + 1 and carries(frames[i], next, @settings.address))
      }
  }
}

spec fn vouched_before(records: [link.Sent], at: Int, first: Int) -> Int {
  if 0 < at <= records.size { records[at - 1].events } else { first }
}

spec fn carries(sent: Frame, number: Int, address: StationAddress) -> Bool {
  any Site.event(asked) returned some(event) {
    asked == number
      and sent is :numbered(_, _, payload)
      and payload == asdu.event_message(event, address)
  }
}

// What Station claims of its answers. A port doesn't pass those claims on to its callers.
spec fn site_announces_first() -> Bool {
  has_events = every Site.snapshot returned latest { latest.event_count > 0 }
  has_events
    and every Site.event(number) returned found {
      if number == 0 and found is some(event) { event is :initialized }
    }
}

spec fn Session.begins_with_announcement(self, frames: [Frame]) -> Bool {
  frames.first() is some(:numbered(_, _, payload))
    and asdu.is_end_of_initialization(payload, @settings.address)
}
