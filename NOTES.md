# Notes
README.md explains the terms. A rule that it or SPEC.md gives is only here if it must always hold.

## Rules that must always hold
1. The setpoint changes only when I execute the value that I selected, on the same connection,
   before the selection expires. One selection is good for one execute. After a stop, only a select
   that the station reads later can start the battery.
2. The battery never runs above its rating, or charges or discharges past its limits. At a limit of
   charge the flow ends by itself until the next execute, and the setpoint stays.
3. I'm never sent more unacknowledged frames than the window allows, and they're numbered in order.
4. A dead link is closed, and one that answers in time is never taken for dead. No full window or
   socket holds up a timer: I'm still heard, my frames are acknowledged, and an idle link is tested.
5. Every event is kept for my control room until it has acknowledged it, whatever other clients do.
6. On one connection, I never get an older reading of a point after a newer one. After a
   reconnection, rule 5 comes first: an event whose acknowledgment the station hasn't read comes
   again, with its first time tag, even if I've seen a newer reading.
7. After a restart, my control room is told of it before it gets any reading.
8. Replies go first, in their order, but no more than two in a row go ahead of a waiting event or
   report. An interrogation doesn't hold events back until it ends.
9. Before rounding and wrapping, energy charged less energy discharged is exactly the change in what
   the battery holds, and neither total ever falls.
10. While events have room and no clock is set or stepped, each boundary is frozen once, with its
    own time tag and that instant's totals, however busy or held up the station is.
11. Only my control room can set the clock or command a freeze. Setting the clock never changes the
    energy that flows, a link's timers, when a selection expires, or an existing event.
12. While its connection lasts and transfer is on, each point read gets exactly one answer, about
    the point that it asked for. It makes no event, and changes no setpoint or selection.

## Other rules
**Setpoints**
- An execute has to repeat the selection's value and qualifier bit for bit. The value is then
  rounded to a watt, and one past the rating is refused, not clamped.
- The rating and the charge are checked at the select, and again at the execute.
- A selection ends at any execute, another select (even a refused one), a deactivation or STOPDT on
  its connection. A command with the test bit, or with the wrong address or cause, doesn't count.
- A selection of 0 expires like any other, even while its execute waits through a hold-up.
- A stop silently ends every connection's selection of any other power, as if that had expired, even
  if the setpoint was already 0.
- A selection doesn't lock out other connections, and on its own, any originator may execute it.
- An accepted execute gets a confirmation and a termination. It's carried out as it arrives, even if
  those can't yet be sent. If the link then dies, the next connection's events say what changed.
- The setpoint stays in force when the connection that set it closes.

**Other commands**
- An IPv4 address and its IPv6-mapped form match each other for `--control-room`.
- A command with the test bit, a group interrogation, and a second general interrogation while one
  is under way are refused. A general interrogation may be broadcast or deactivated.
- An unknown type, cause, common address or object is sent back with cause 44, 45, 46 or 47.
- A counter interrogation or a clock synchronization may be broadcast, but its deactivation is an
  unknown cause. It's carried out as it arrives.
- A synchronization gets just a confirmation. Its time is UTC, in 2000 to 2099, and its weekday and
  reserved bits are ignored. An impossible time, or the invalid or summer-time bit, is refused.
- A freeze gets a confirmation and a termination. A read of the totals gets a report between the
  two, and a second on that connection is refused until the report has been sent. Any other
  qualifier is refused.
- A bad point read is sent back with the first that applies: 46 for another common address or a
  broadcast, 45 for any cause but 5 or for the test bit, and 47 for any object but the nine points.

**The order of answers**
- A general interrogation reads the statuses when its confirmation is sent, and the measurements
  when the statuses are sent. Its termination comes after both.
- The totals are read when their confirmation is sent.
- A report waits from when it's read, and the one that was read first goes first.
- A point read takes its turn among the replies, and its value is read then. The events that are
  waiting at that moment go first, and the value comes straight after them. Other replies may pass
  it meanwhile, refusals of point reads included, but later values don't. It counts as a reply for
  rule 8.

**The meter**
- A total is sent in whole watt-hours, rounded down, modulo 2^31. The fraction carries on, and a
  total that has wrapped since the last freeze has the carry bit.
- A freeze makes its two events even if nothing changed, 4001 first. They share its time tag, its
  adjusted bit and its sequence number, which starts at 1 and goes modulo 32.
- A read of the totals gives the latest freeze, with its number and flags. Before any freeze it
  gives the running totals, with number 0 and no flags.
- A boundary's freeze may be made up to 100 ms after it.
- A jump of the clock forward that reaches or passes boundaries makes one freeze. It's tagged with
  the last of them, and has the totals of the jump's instant.
- After a jump back the boundaries come again, but one that it lands on exactly isn't frozen. The
  one that was last frozen isn't frozen twice running, even after a commanded freeze or by a jump
  forward.
- A step of the machine's own clock, before the first synchronization, counts as a jump for the
  boundaries, and gives no adjusted bit.
- A freeze that's missed while events are short of room isn't made up later. The totals keep
  counting, and the number and the flags wait for the next freeze that's made.

**The battery and its events**
- Each run begins with the setpoint and the totals at 0, and the charge at `--initial-percent`.
- The end of initialization has originator 0, object address 0, qualifier 0 and no time tag.
- The battery has no losses and no ramp. It's read every 100 ms, and as each frame arrives.
- An event's time tag is the station's clock, in UTC. In each run that's the machine's until it's
  first set, and then runs on by elapsed time. If it's set back, so are the tags, but the events
  stay in order.
- At its first STARTDT, any connection gets the events that the control room hasn't acknowledged,
  and then every new one. After STOPDT and STARTDT it carries on from where it was, even with events
  that the control room has since had on another connection.
- Events are short of room while 100,000 are unacknowledged, and for good once nearly 2^56 have
  happened, so that their numbers never run out.

**Ending data transfer, and closing**
- STOPDT is confirmed once all of the station's frames have been acknowledged.
- A STARTDT withdraws a pending STOPDT, which is then never confirmed.
- A connection is closed, with a line in the log, for a malformed frame or message, a wrong
  sequence number, a numbered frame before STARTDT or after STOPDT, or a confirmation of either.
- So is one that stalls for t1 partway through a frame, that leaves 10,000 replies and point reads
  waiting, or that is owed an event that the control room has acknowledged elsewhere and 100,000
  more have followed.
- So is one for which more than 256 KB, plus 255 bytes for each of k frames, waits for room in the
  socket.
- t1 starts just after a frame or a test is first offered to the socket. It includes any wait for
  room there, so k shouldn't be more than a client can read in t1.
- An acknowledgment, or a test's confirmation, is in time if it has reached the station when t1 is
  found to have run out. Without one, the link is closed once no whole frame is waiting, or once the
  station has handled as much as its socket could then hold.
