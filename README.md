# Battery site telecontrol station

An IEC 60870-5-104 server for a simulated grid battery. A control room can interrogate it or read
one point, gets time-tagged events as the charge and the alarms change, and sets the power by select
and execute. The station also meters the energy, by the control room's clock.

    stet build
    tmp/main --listen 127.0.0.1:2404 --capacity-kwh 1000 --max-discharge-kw 500 --k 12 --t1 15s

`--help` lists the battery's limits, the meter's period, the windows (k, w) and the timeouts (t1,
t2, t3, and a selection's). There's no authentication, so anyone who can reach the port can command
the battery.

Name the control room with `--control-room IP`, once for each of its IPv4 or IPv6 addresses. An IPv4
address and its IPv6-mapped form match each other. An event is kept until a connection from one of
those addresses acknowledges it. Any other client is served, setpoints included, but it can't set
the clock or command a freeze, and its acknowledgments only free its own window. There are limits:
- **Without the option, every client counts as the control room,** so a laptop can acknowledge an
  alarm that the real one then never gets, or set the clock.
- Clients behind one address, as on one machine or behind a NAT or a proxy, can't be told apart.
- While 100,000 events are waiting for the control room's acknowledgment, any setpoint but 0 is
  refused, whoever asks, and no freeze is made. Freezes count too, so `--meter-period 1s` gets there
  after 14 hours without the control room, and `15m` after 17 months.

This starts data transfer, selects and executes a discharge of 100 kW, and prints the bytes of the
confirmations and the events:

    python3 - <<'END'
    import socket, time
    station = socket.create_connection(("127.0.0.1", 2404))
    station.sendall(bytes.fromhex("6804 0700 0000"
                                  "6812 0000 0000 320106000100 b90b00 0000c842 80"
                                  "6812 0200 0000 320106000100 b90b00 0000c842 00"))
    time.sleep(1)
    print(station.recv(4096).hex(" "))
    END

## Points
Positive power discharges the battery, and negative power charges it. The common address is 1 by
default.

| Address | Point | Type when interrogated or read | Type as an event |
|-|-|-|-|
| 1001, 1002 | charging, discharging | M_SP_NA_1 (1) | M_SP_TB_1 (30) |
| 1003, 1004 | charge low, charge high: within `--alarm-margin` of a limit | 1 | 30 |
| 1005, 1006 | empty, full: at a limit | 1 | 30 |
| 2001 | state of charge, to 0.1% | M_ME_NC_1 (13) | M_ME_TF_1 (36) |
| 2002 | power that's flowing, in kW | 13 | 36 |
| 2003 | setpoint in force, in kW | 13 | 36 |
| 4001, 4002 | energy charged and discharged since the start, in Wh | M_IT_NA_1 (15), by a counter interrogation only | M_IT_TB_1 (37) |

Each time the station is run, its first event is an end of initialization, M_EI_NA_1 (70), with
cause 4. Nothing is saved across a restart, so that's the control room's cue to interrogate.

The commands are:
- a general interrogation, C_IC_NA_1 (100)
- a point read, C_RD_NA_1 (102), of any of 1001 to 1006 and 2001 to 2003. Its only answer is the
  value, with cause 5, which follows any events that were waiting for that connection
- a setpoint in kW at address 3001, C_SE_NC_1 (50)
- a counter interrogation, C_CI_NA_1 (101), which freezes the totals with qualifier 69, and reads
  them with qualifier 5
- a clock synchronization, C_CS_NA_1 (103), which sets the station's clock and never the machine's

A freeze takes both totals at one instant, and makes an event of each. With `--meter-period 15m`, or
any whole seconds that divide 24 hours, the station also freezes at each boundary of that period,
counted from midnight UTC on its clock. NOTES.md has the finer rules.

## What's proved
The numbers are those of the rules in NOTES.md. A *step* is all that the station does for one
connection when a frame arrives or the connection is woken. Taking the limits, the period, the
windows and the timeouts from the flags is only tested.

1. **Select before execute.** The setpoint changes only for the bytes of a real execute: this
   station, address 3001, an activation, with no test bit and no select bit. They have to repeat
   the bytes of a real select on the same connection, before its timeout. An execute or STOPDT ends
   the selection. An execute that matches is carried out if the rating, the charge and the room for
   events allow it, unless the connection is being closed. Turning the float into watts, accepting
   a select, recognizing a deactivation, and the replies are only tested.
2. **The battery's limits.** The setpoint is always within the rating and the charge within its
   limits, and no power is drawn from an empty battery or pushed into a full one. Time alone changes
   the power only by stopping it at a limit. How fast the charge moves is only tested.
3. **The window.** Numbered frames are sent only while started, are numbered in order, and hold
   their place in a window of k until they're acknowledged. STOPDT is confirmed just when none is
   left. The frames that a step returns are handed to the socket once and in order, each in the
   standard's framing. What doesn't fit is kept, and offered again after each step.
4. **The timers.** t1 runs from the step that sent a frame or a test, t2 from the step that took in
   the first frame still unacknowledged, and t3 from the last that took in any. Nothing else puts
   them back. However full the window is, each step acknowledges at w frames or t2, tests at t3 and
   gives up at t1, and no wait for input asks to go past the next of those. Unless bytes are waiting
   for room in the socket, it asks for exactly that long. A write never waits, so a full socket
   holds up neither the timers nor the input. That a wait ends on time, that nothing wakes a quiet
   connection, that a full socket is soon tried again, and that a dead link's socket is closed are
   only tested.
5. **No event is lost.** Each reading that changes gets an event, which is kept until it's marked
   as acknowledged, and only the control room's connections mark any. A connection begins at the
   first unmarked event and sends them in order, skipping none. If it's the control room's, it marks
   just as far as the events in frames that have been acknowledged. No step leaves an event waiting
   while transfer is started and the window has room, though replies share that room. The events
   that wait when one of an interrogation's reports is sent go before the next. The unmarked events
   never exceed the log's capacity by more than 10,000. Matching a connection's address against
   `--control-room`, and waking a connection for a new event, are only tested.
6. **No older reading on one connection.** An event has its point's newest reading when it's made,
   except that a period's freeze has its boundary's. No freeze has a lower total than an earlier
   one, before wrapping. A read of the totals gives the latest freeze, or before any, the running
   totals. Each report, and each point read's value, goes exactly where it was read among the
   events. That an interrogation is answered, the bytes inside an event or a report, and what each
   point reads from the battery are only tested.
7. **A restart is announced.** A new station's first event is the end of initialization, unmarked,
   and no later event is one. Until it's marked, each connection's first numbered frame holds its
   bytes.
8. **Replies take turns.** A connection's outbox chooses each numbered frame. It chooses the oldest
   reply, unless two in a row have gone while an event or a report waited and one is still waiting,
   and then it chooses the event or report. A point's value counts as a reply, but stands aside
   until the events from before its turn have gone. The statuses or the totals are read as their
   confirmation is chosen, and no report goes before that. A report that's waiting is never passed
   by one that's read later. That a termination comes last is only tested.
9. **The totals are exact.** They start at 0. Whatever the station does, the rise in energy charged
   less the rise in energy discharged is exactly the change in what the battery holds, neither
   falls, and only one rises. They can't overflow.
10. **Setting the clock changes nothing else.** It leaves the battery, the selection and every
    unacknowledged event as they were. The energy that flows, the timers and a selection's expiry
    go by elapsed time alone, and so does the clock once it's set. That it's the machine's until
    then, and that a changed reading's time tag comes from it, are only tested.
11. **Only the control room sets the clock or commands a freeze,** and only by the bytes of a real
    command. The clock is set to the time in those bytes. Its freeze is made just when events have
    room. Without a period, nothing else makes one. That a good synchronization is accepted, the
    replies, and matching the address are only tested.
12. **Each good point read gets one answer.** Its bytes, and no others, put it in line once, and it
    leaves the line only as its value is sent, in the order asked. The value is that point's, as of
    the read's turn. Its message has the point's type, and the read's cause, originator and
    addresses. No step leaves a read waiting while transfer is started and the window has room. A
    measurement's float and quality, the refusals of bad reads, and the limit of 10,000 are only
    tested.
13. **A point read operates nothing.** Good or bad, it leaves the selection as it was, and doesn't
    execute a setpoint, set the clock or command a freeze. The only other source of events is time
    passing, which the station catches up with as any frame arrives.

**Freezes.** A freeze makes two events, 4001 first, with one tag and the next number. Each has its
total in whole watt-hours modulo 2^31, and the carry bit just if that has wrapped. A setting of more
than 1 s leaves a mark, which a freeze takes as its adjusted bit. As a clock that has been set runs
on, each freeze is tagged with a boundary that it reached and has that instant's totals. While
events have room, no boundary is left out but the one last frozen, and a setting freezes just the
last boundary that it reaches, unless that's the one. The claims on boundaries cover the years 1970
to 9999. That the mark lasts until the next freeze, that running on freezes no boundary twice, and
the boundaries of the machine's clock are only tested.

Nothing in the state that the connections share can panic, and no bytes can make the frame or
message parsers panic. Running out of memory isn't covered.

The claims are about one step, or one call of the shared state, and each starts from what the last
left. No single claim spans a whole run, so the tests check that the pieces fit.

**Checked at run time.** A connection checks that it's never ahead of the station's events, that no
waiting report or value is either, and that it acknowledges none that hasn't happened. Those checks,
and the other guards that `stet review --guards` lists, could end only that connection.

**Tested.** The tests run the real program on a simulated network and clock, and drive the built
program at its largest sizes (test/run.py). Two clients, of which one may not be the control room,
also take generated steps, which include stops, starts, deactivations and silences past t1 and t3.
They predict every reply, whose turn each numbered frame is, and when each acknowledgment, test and
closing is due. Generated commands, pauses and settings also compare the freezes with those of a
plain meter that goes a millisecond at a time. The station hasn't been tried against another
vendor's implementation.

## The code, in src/
| Files | Job |
|-|-|
| main, options, talk, sender | the command line, the listener and each connection's socket |
| frame, asdu, points | the bytes on the wire, and the points |
| session, link, selection, outbox | one connection's rules |
| station, battery, meter, station_clock, events | what the connections share |
| session_terms, station_terms | the terms that a session's claims and the station's use |
