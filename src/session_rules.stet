// The rules that `Session.step` claims, each followed by the terms that it uses. None of this is
// built. `was` is the session as the step began, and so is `self` in a rule that's called on it.
part of session

// Select before execute.

spec fn Session.selection_made_since(self, was: Session) -> Selection? {
  if @selector.selection == was.selector.selection { none } else { @selector.selection }
}

// Only the bytes of a select make a selection. It lasts for the timeout from now, and remembers how
// many stops there have been. Just after a long hold-up, it can only be of 0 W.
spec fn Session.may_select(self, made: Selection, received: Frame?, now: MonotonicTime) -> Bool {
  received is some(:numbered(_, _, payload))
    and asdu.is_select(payload, @settings.address, made.setpoint)
    and made.expires == now + @settings.select_timeout
    and last Site.stop_count returned stops
    and made.stops == stops
    and (made.setpoint.watts() == 0 or last Site.may_be_stale returned false)
}

// That hold-up is one longer than the select timeout, and the station has had the chance to notice
// it.
spec fn Session.may_ask_about_hold_ups(self, timeout: Duration, now: MonotonicTime) -> Bool {
  timeout == @settings.select_timeout and Site.advance(now) called
}

// The battery is only told a value that this frame's bytes execute, and that this connection has
// selected. That selection hasn't expired, been ended by a stop or been used already, and the
// battery has first been brought up to date.
spec fn Session.may_execute(
  self,
  setpoint: Setpoint,
  received: Frame?,
  now: MonotonicTime,
) -> Bool {
  @selector.selection is some(held)
    and held.setpoint == setpoint
    and @is_execute_in_time(held, received, now)
    and has_outlasted_stops(held)
    and Site.execute never called
    and Site.advance(now) called
}

// And such an execute does reach the battery.
spec fn Session.has_tried_matching_execute(self, received: Frame?, now: MonotonicTime) -> Bool {
  if @selector.selection is some(held) and @is_execute_in_time(held, received, now) {
    Site.stop_count called and (Site.execute called or not has_outlasted_stops(held))
  } else {
    true
  }
}

spec fn Session.is_execute_in_time(
  self,
  held: Selection,
  received: Frame?,
  now: MonotonicTime,
) -> Bool {
  received is some(:numbered(_, _, payload))
    and asdu.is_execute(payload, @settings.address, held.setpoint)
    and now < held.expires
}

// It's of 0 W, or the station has counted no stop since it was made.
spec fn has_outlasted_stops(held: Selection) -> Bool {
  held.setpoint.watts() == 0 or (last Site.stop_count returned stops and stops == held.stops)
}

// Either ends the selection, even if the execute doesn't match it.
spec fn Session.is_execute_or_stopdt(self, received: Frame?) -> Bool {
  received == :control(:stopdt)
    or (received is some(:numbered(_, _, payload))
      and any setpoint: Setpoint { asdu.is_execute(payload, @settings.address, setpoint) })
}

// The clock and the meter.

// Only the control room sets the clock, to the time that this frame's bytes give, as of now.
spec fn Session.may_set_clock(self, time: Moment, received: Frame?, now: MonotonicTime) -> Bool {
  @is_control_room
    and received is some(:numbered(_, _, payload))
    and asdu.is_synchronization(payload, @settings.address, time)
    and Site.advance(now) called
}

// Nor does anyone else command a freeze, and only the bytes of one do.
spec fn Session.is_freeze_command(self, received: Frame?) -> Bool {
  @is_control_room
    and received is some(:numbered(_, _, payload))
    and asdu.is_freeze(payload, @settings.address)
}

// Point reads.

// Only this frame's point read joins the outbox, once, and with its own bytes and point.
spec fn Session.may_read_point(self, request: Request, point: Point, received: Frame?) -> Bool {
  received is some(:numbered(_, _, payload))
    and request.bytes == payload
    and asdu.is_point_read(payload, @settings.address, point)
    and Outbox.read_point never called
}

spec fn Session.is_good_point_read(self, received: Frame?) -> Bool {
  received is some(:numbered(_, _, payload))
    and any point: Point { asdu.is_point_read(payload, @settings.address, point) }
}

spec fn Session.has_operated_nothing(self, was: Session) -> Bool {
  @selector.selection == was.selector.selection
    and Site.execute never called
    and Site.set_clock never called
    and Site.freeze never called
}

// The window and the timers. The link goes from `before` to `after`, and the step returns `frames`.

// Each numbered frame gets the next number, and holds its place in the window until it's
// acknowledged.
spec fn keeps_window(before: Link, received: Frame?, frames: [Frame], after: Link) -> Bool {
  sent = numbered_in(frames)
  released = before.acknowledged_by(received)
  if released > before.in_flight.size { return false }

  waiting = before.in_flight.items()[released..]
  is_numbered_from(sent, before.next_to_send)
    and after.next_to_send == (before.next_to_send + sent.size) % 32_768
    and after.in_flight.size == waiting.size + sent.size
    and waiting.is_prefix_of(after.in_flight.items())
    and every i in waiting.size..after.in_flight.size { after.in_flight[i].t1 is :unwritten }
}

spec fn numbered_in(frames: [Frame]) -> [Frame] {
  frames.filter(outgoing => outgoing is :numbered(_, _, _))
}

spec fn is_numbered_from(frames: [Frame], first: Int) -> Bool {
  every i, sent in frames {
    sent is :numbered(number, _, _) and number == (first + i) % 32_768
  }
}

// The link went from `before` to `after` by sending just these frames.
spec fn has_sent(before: Link, frames: [Frame], after: Link) -> Bool {
  is_numbered_from(frames, before.next_to_send)
    and after.next_to_send == (before.next_to_send + frames.size) % 32_768
    and match frames.last() {
      some(latest) => after.owed is none and acknowledges(latest, after.next_to_receive)
      none => after.owed == before.owed
    }
    and after.in_flight.size == before.in_flight.size + frames.size
    and before.in_flight.items().is_prefix_of(after.in_flight.items())
    and every i in before.in_flight.size..after.in_flight.size {
      after.in_flight[i].t1 is :unwritten
    }
}

// A STOPDT is confirmed just when nothing is left in flight.
spec fn confirms_stopdt(before: Link, received: Frame?, frames: [Frame], after: Link) -> Bool {
  is_ending =
    received == :control(:stopdt) or (before.transfer is :ending and received != :control(:startdt))
  frames.has(:control(:stopdt_confirmed)) == (is_ending and after.in_flight.is_empty())
}

// However full the window is, no acknowledgment or test is left overdue. t2 runs from the first
// frame that's owed an acknowledgment until one is sent, and a test is awaited from when it's sent
// until it's confirmed. talk.stet has the rule for t1.
spec fn keeps_timers(
  before: Link,
  received: Frame?,
  now: MonotonicTime,
  frames: [Frame],
  after: Link,
) -> Bool {
  keeps_t2 = before.is_owed_after(received, now, after.owed)
    or (after.owed is none
      and frames.any(outgoing => acknowledges(outgoing, after.next_to_receive)))
  unanswered = if received == :control(:test_confirmed) { none } else { before.test }
  keeps_test = after.test == unanswered
    or (unanswered is none and after.test is some(:unwritten) and frames.has(:control(:test)))
  after.is_on_time(now) and keeps_t2 and keeps_test
}

spec fn acknowledges(sent: Frame, next: Int) -> Bool {
  sent is :numbered(_, expects, _) | :acknowledgment(expects) and expects == next
}

// Events.

// Only the control room marks events as acknowledged, and just as far as a frame that it has
// acknowledged vouches for them.
spec fn Session.may_mark_events(self, count: Int, received: Frame?) -> Bool {
  @is_control_room and count == @link.delivered_after(received)
}

// Every connection counts those events as delivered, and the control room's then marks them.
spec fn Session.has_counted_delivery(self, was: Session, received: Frame?) -> Bool {
  @link.events_delivered == was.link.delivered_after(received)
    and (Site.acknowledge called or not @is_control_room or received is none)
}

// A connection begins at the first event that isn't marked, and from then on carries on from where
// it was. Its frames vouch for no more events than they've carried.
spec fn Session.keeps_event_order(self, was: Session, received: Frame?, sent: [Frame]) -> Bool {
  if was.is_first_startdt(received) {
    @has_started and any Site.first_unacknowledged returned first { @has_carried(sent, first) }
  } else {
    @has_started == was.has_started and @has_carried(sent, was.outbox.next_event)
  }
}

spec fn Session.is_first_startdt(self, received: Frame?) -> Bool {
  received == :control(:startdt) and not @has_started
}

// `frames`, which are the newest in flight, carry the events from `first` up to the outbox's next,
// in order. Each vouches for one more event if it carries that one, and otherwise for no more.
spec fn Session.has_carried(self, frames: [Frame], first: Int) -> Bool {
  frames.size <= @link.in_flight.size and {
    records = @link.in_flight.items()[@link.in_flight.size - frames.size..]
    @outbox.next_event == vouched_before(records, frames.size, first)
      and every i in 0..frames.size {
        next = vouched_before(records, i, first)
        records[i].events == next
          or (records[i].events == next + 1 and carries(frames[i], next, @settings.address))
      }
  }
}

spec fn vouched_before(records: [link.Sent], at: Int, first: Int) -> Int {
  if 0 < at <= records.size { records[at - 1].events } else { first }
}

spec fn carries(sent: Frame, number: Int, address: StationAddress) -> Bool {
  any Site.event(asked) returned some(event) {
    asked == number
      and sent is :numbered(_, _, payload)
      and payload == asdu.event_message(event, address)
  }
}

// Until an event has been marked, a connection is told of the restart before anything else.
spec fn Session.owes_announcement(self, received: Frame?) -> Bool {
  @is_first_startdt(received)
    and last Site.first_unacknowledged returned 0
    and site_announces_first()
}

// What Station claims of its answers. A port doesn't pass those claims on to its callers.
spec fn site_announces_first() -> Bool {
  has_events = every Site.snapshot returned latest { latest.event_count > 0 }
  has_events
    and every Site.event(number) returned found {
      if number == 0 and found is some(event) { event is :initialized }
    }
}

spec fn Session.begins_with_announcement(self, frames: [Frame]) -> Bool {
  frames.first() is some(:numbered(_, _, payload))
    and asdu.is_end_of_initialization(payload, @settings.address)
}

// The outbox.

spec fn is_outbox_choice(payload: [u8]) -> Bool {
  last Outbox.next returned some(item)
    and last Session.message(_, chosen) returned message
    and chosen == item
    and message == payload
}

// All that the outbox chose is sent, once, and no event or point read is left waiting while the
// window has room.
spec fn Session.has_sent_all_it_can(self, sent: [Frame]) -> Bool {
  has_room = @link.transfer is :on and @link.in_flight.size < @link.settings.send_window
  is_none_waiting = last Site.snapshot returned latest
    and @outbox.next_event == latest.event_count
    and not @outbox.has_point_read()
  sent.size == items_chosen() and (is_none_waiting or not has_room)
}

spec fn items_chosen() -> Int {
  Outbox.next.calls.count(call => call.result is some(some(_)))
}
