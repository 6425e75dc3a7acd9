# Notes

## Rules that must always hold
1. The power setpoint changes only when I execute the value that I selected, on the same
   connection, before the selection expires. One selection is good for one execute.
2. The battery never runs above its rating, or charges or discharges past its limits. At a limit of
   charge the flow stops by itself, and the setpoint stays, since only an execute changes it.
3. I'm never sent more unacknowledged frames than the window allows, and they're numbered in order.
4. A full window stops no timer: my frames are still acknowledged, an idle link is still tested,
   and a dead link is closed.
5. Every event is kept for my control room until it has acknowledged it, whatever other clients do.
   An interrogation doesn't hold events back until it ends.
6. On one connection, I never get an older reading of a point after a newer one. After a
   reconnection, "none lost" comes first: an event whose acknowledgment the station hasn't read
   comes again, with its first time tag, even if I've seen a newer reading.
7. After a restart, my control room is told of it before it gets any reading.
8. No more than two replies in a row go ahead of a waiting event or report.
9. Before rounding and wrapping, energy charged less energy discharged is exactly the change in what
   the battery holds, and neither total ever falls.
10. Setting the clock never changes the energy that flows, a link's timers, when a selection
    expires, or an existing event.
11. Only my control room can set the clock or command a freeze.
12. While its connection lasts and transfer goes on, each point read gets exactly one answer, about
    the point that it asked for.
13. A point read makes no event, and changes no setpoint or selection.
14. After a stop, only a select that the station reads later can start the battery.
15. While events have room and no clock is set or stepped, each boundary is frozen once, with that
    instant's totals, however busy or held up the station is.
16. A dead link is closed, and one that acknowledges in time is never taken for dead.

## Other rules
**Commands**
- An execute has to repeat the selection's value and qualifier bit for bit. The value is then
  rounded to a watt, and one past the rating is refused, not clamped.
- The rating and the charge are checked at the select, and again at the execute.
- A selection also ends at any execute, another select (even a refused one), a deactivation or
  STOPDT. A command with the test bit, or with the wrong address or cause, leaves it alone.
- A selection of 0 expires like any other, even while its execute waits through a hold-up. A new
  select and execute of 0 work at once.
- A stop is an accepted execute that rounds to 0 W, even if the setpoint was already 0. It ends
  every selection of any other power, on every connection, as if that had expired. Nothing is sent
  for that.
- Otherwise the execute that the station reads last wins. A selection doesn't lock out other
  connections, and on its own connection, any originator address may execute it.
- For 1 s after a hold-up that was longer than both 1 s and the select timeout, any select that
  doesn't round to 0 W is refused, on every connection. A hold-up is counted from the last reading
  of the battery before it, so it may seem up to 100 ms longer than it was.
- An execute is carried out as it arrives, even if it can't yet be confirmed. If the link then dies,
  the events on the next connection say what changed.
- Once the flow has stopped at a limit of charge, it doesn't start again until the next execute.
- An accepted execute gets a confirmation and a termination.
- Replies go first, in their order. Once two in a row have been sent while an event or a report was
  waiting, the next numbered frame is the event or report that's next in line.
- The setpoint starts at 0, and stays in force when the connection that set it closes.
- A command with the test bit, a group interrogation, and a second interrogation while one is
  under way are refused. An interrogation may be broadcast or deactivated.
- An unknown type, cause, common address or object is sent back with cause 44, 45, 46 or 47.
- A counter interrogation or a clock synchronization may be broadcast, but its deactivation is an
  unknown cause. It's carried out as it arrives, and doesn't touch a selection.
- A synchronization gets just a confirmation. Its time is UTC, in 2000 to 2099, and its weekday and
  reserved bits are ignored. An impossible time, or the invalid or summer-time bit, is refused.
- A freeze gets a confirmation and a termination. A read of the totals gets a report between the
  two, and a second on that connection is refused until the report has been sent. Any other
  qualifier is refused.

**Point reads**
- A point read takes its turn among the replies, and its value is read then. The events that are
  waiting at that moment go first, to keep rules 6 and 7, and the value comes straight after them.
  Other replies may pass it meanwhile, refusals of reads included, but later values don't.
- A value counts as a reply for rule 8, and an unanswered read counts among the waiting replies.
- A bad one is sent back with the first that applies: 46 for another common address or a broadcast,
  45 for any cause but 5 or for the test bit, and 47 for any object but the nine points.
- Like any frame, it has the battery read as it arrives. What time has changed by then makes its
  events as usual.

**The meter**
- A total is sent in whole watt-hours, rounded down, modulo 2^31. The fraction carries on.
- A freeze makes two events, 4001 first, even if nothing changed. They share its time tag and its
  sequence number, which starts at 1 and goes modulo 32.
- A total that has wrapped since the last freeze has the carry bit. Both totals have the adjusted
  bit in the first freeze after a setting that moves the clock by more than 1 s.
- A read of the totals gives the latest freeze, with its number and flags. Before any freeze it
  gives the running totals, with number 0 and no flags.
- A period's freeze is tagged exactly with its boundary and has the totals of that instant, though
  it may be made up to 100 ms later. If the station is held up, it then makes each that it missed.
- A jump forward that reaches or passes boundaries makes one freeze at once. It's tagged with the
  last of them, and has the totals of the jump's instant.
- After a jump back the boundaries come again, but one that it lands on exactly isn't frozen. The
  one that was last frozen isn't frozen twice running, even after a commanded freeze or by a jump
  forward.
- A step of the machine's own clock, before the first synchronization, counts as a jump for the
  boundaries, and gives no adjusted bit.
- While events are short of room, as for a setpoint, no freeze is made or made up later, and the
  totals keep counting. The number and the flags wait for the next freeze that's made.

**Events**
- Nothing is saved across a restart. Unacknowledged events are gone, the setpoint and the totals
  are 0, the charge is `--initial-percent` and the clock is the machine's.
- The end of initialization has originator 0, object address 0, qualifier 0 and no time tag. It's
  kept, counted and sent like any other event.
- The battery has no losses and no ramp. It's read every 100 ms, and as each frame arrives.
- An event's time tag is the station's clock, in UTC. That's this machine's until it's first set,
  and then runs on by elapsed time. If it's set back, so are the tags, but the events stay in order.
- At its first STARTDT, any connection gets the events that the control room hasn't acknowledged,
  and then every new one. After STOPDT and STARTDT it carries on from where it was, even with events
  that the control room has since had on another connection.
- An interrogation reads the statuses when its confirmation is sent, and the measurements when the
  statuses are sent. A report waits from when it's read, and the termination comes after both.
- The totals are read when their confirmation is sent. If a general interrogation is under way too,
  the report that was read first goes first.
- While 100,000 events are unacknowledged, any setpoint but 0 is refused, so none has to be dropped.
  The same goes for good once nearly 2^56 events have happened, so their numbers never run out.

**Closing**
- STOPDT is confirmed once all of the station's frames have been acknowledged.
- A STARTDT withdraws a pending STOPDT, which is then never confirmed.
- A connection is closed, with a line in the log, for a malformed frame or message, a wrong
  sequence number, a numbered frame before STARTDT or after STOPDT, or a confirmation of a start or
  a stop.
- So is one that stalls for t1 partway through a frame, that leaves 10,000 replies waiting, or that
  is owed an event that the control room has acknowledged elsewhere and 100,000 more have followed.
- An acknowledgment, or a test's confirmation, counts if it has reached the station when t1 is found
  to have run out. The frames ahead of it are handled as usual. Without one, the link is closed once
  no whole frame is waiting, or once the station has read as much as its socket could then hold.
- t1 starts just after a frame or a test is first offered to the socket, so a hold-up in the midst
  of sending it doesn't count against the peer.
- A control room that's slow to read is still heard, and its timers run as usual. A frame's t1
  includes any wait for room in the socket, so k shouldn't be more than it can read in t1. It's
  closed if more than 256 KB, plus 255 bytes for each of k frames, is waiting for that room.
