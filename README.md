# Battery site telecontrol station

An IEC 60870-5-104 server for a simulated grid battery. A control room can interrogate it or read
one point, gets time-tagged events as the charge and the alarms change, and sets the power by select
and execute. The station also meters the energy, by the control room's clock.

    stet build
    tmp/main --listen 127.0.0.1:2404 --capacity-kwh 1000 --max-discharge-kw 500 --k 12 --t1 15s

`--help` lists the battery's limits, the meter's period, the windows (k, w) and the timeouts (t1,
t2, t3, and a selection's). There's no authentication, so anyone who can reach the port can command
the battery.

Name the control room with `--control-room IP`, once for each of its IPv4 or IPv6 addresses. An IPv4
address and its IPv6-mapped form match each other. An event is kept until a connection from one of
those addresses acknowledges it. Any other client is served, setpoints included, but it can't set
the clock or command a freeze, and its acknowledgments only free its own window. There are limits:
- **Without the option, every client counts as the control room,** so a laptop can acknowledge an
  alarm that the real one then never gets, or set the clock.
- Clients behind one address, as on one machine or behind a NAT or a proxy, can't be told apart.
- While 100,000 events are waiting for the control room's acknowledgment, any setpoint but 0 is
  refused, whoever asks, and no freeze is made. Freezes count too, so `--meter-period 1s` gets there
  after 14 hours without the control room, and `15m` after 17 months.

This starts data transfer, selects and executes a discharge of 100 kW, and prints the bytes of the
confirmations and the events:

    python3 - <<'END'
    import socket, time
    station = socket.create_connection(("127.0.0.1", 2404))
    station.sendall(bytes.fromhex("6804 0700 0000"
                                  "6812 0000 0000 320106000100 b90b00 0000c842 80"
                                  "6812 0200 0000 320106000100 b90b00 0000c842 00"))
    time.sleep(1)
    print(station.recv(4096).hex(" "))
    END

## Points
Positive power discharges the battery, and negative power charges it. The common address is 1 by
default.

| Address | Point | Type when interrogated or read | Type as an event |
|-|-|-|-|
| 1001, 1002 | charging, discharging | M_SP_NA_1 (1) | M_SP_TB_1 (30) |
| 1003, 1004 | charge low, charge high: within `--alarm-margin` of a limit | 1 | 30 |
| 1005, 1006 | empty, full: at a limit | 1 | 30 |
| 2001 | state of charge, to 0.1% | M_ME_NC_1 (13) | M_ME_TF_1 (36) |
| 2002 | power that's flowing, in kW | 13 | 36 |
| 2003 | setpoint in force, in kW | 13 | 36 |
| 4001, 4002 | energy charged and discharged since the start, in Wh | M_IT_NA_1 (15), by a counter interrogation only | M_IT_TB_1 (37) |

Each time the station is run, its first event is an end of initialization, M_EI_NA_1 (70), with
cause 4. Nothing is saved across a restart, so that's the control room's cue to interrogate.

The commands are:
- a general interrogation, C_IC_NA_1 (100)
- a point read, C_RD_NA_1 (102), of any of 1001 to 1006 and 2001 to 2003. Its only answer is the
  value, with cause 5, which follows any events that were waiting for that connection
- a setpoint in kW at address 3001, C_SE_NC_1 (50)
- a counter interrogation, C_CI_NA_1 (101), which freezes the totals with qualifier 69, and reads
  them with qualifier 5
- a clock synchronization, C_CS_NA_1 (103), which sets the station's clock and never the machine's

A freeze takes both totals at one instant, and makes an event of each. With `--meter-period 15m`, or
any whole seconds that divide 24 hours, the station also freezes at each boundary of that period,
counted from midnight UTC on its clock. NOTES.md has the finer rules.

## Stops and hold-ups
A *stop* is an accepted execute that rounds to 0 W. It ends every connection's selection of any
other power, so only a select that the station reads later can start the battery.

If the machine stalls, the station afterward makes each freeze that it missed, and reads what has
reached it before it gives a link up for dead. For 1 s after a hold-up that was longer than both 1 s
and the select timeout, it refuses to select any power but 0. It can't tell when a frame arrived, so
there are limits:
- **Frames that wait on different connections may be read in any order.** The execute that's read
  last wins. So a select and its execute that were both sent before a stop can still start the
  battery, if both are read after it.
- **Any other command, a synchronization included, counts from when the station reads it.** A
  synchronization that waited 5 s leaves the clock 5 s slow. A select and an execute that waited
  through a shorter hold-up are carried out, even if their client has gone.

## What's proved
The numbers are those of the rules in NOTES.md. A *step* is all that the station does for one
connection when a frame arrives or the connection is woken. Each proof covers one step, or one
change to what the connections share, so only the tests check a whole run.

The rules share these gaps, which are only tested:
- **When a connection is closed.** What a rule promises to do is proved for a connection that stays
  open. That it's closed only for the reasons in NOTES.md isn't proved.
- **The numbers that you receive.** The proofs follow readings, totals and time tags inside the
  station. They don't cover what each point reads from the battery, or the bytes of an event, a
  report or a measurement. Nor do they cover confirmations and refusals.
- **How much energy flows** at a given power in a given time.
- **The flags.** That covers taking the limits, the period, the windows and the timeouts from them,
  and matching a client's address against `--control-room`.

1. **Select before execute.** The setpoint changes only for a real execute: this station, address
   3001, an activation, with no test bit and no select bit. It has to repeat the value and qualifier
   of a select on the same connection, before its timeout. An execute or STOPDT ends the selection.
   While the selection is held, and no stop has ended it, an execute that matches is carried out if
   the rating, the charge and the room for events allow it. That a select is accepted, that its
   selection lasts until the timeout, that a deactivation ends it, and turning the float into watts
   are only tested.
2. **The battery's limits.** The setpoint is always within the rating and the charge within its
   limits, and no power is drawn from an empty battery or pushed into a full one. Time alone changes
   the power only by stopping it at a limit.
3. **The window.** Numbered frames are sent only while transfer is started, are numbered in order,
   and hold their place in a window of k until they're acknowledged. STOPDT is confirmed just when
   none is left. Frames are written to the socket once and in order, in the standard's framing, and
   what doesn't fit is kept for the next try.
4. **The timers.** t1 runs from when a frame or a test was sent, t2 from the first frame that the
   station hasn't yet acknowledged, and t3 from the last frame that it took in. No later step puts
   them back. However full the window or the socket is, each step acknowledges at w frames or t2 and
   tests at t3, and it gives up at t1 as rule 16 says. A connection asks to sleep exactly until the
   next of those, or for less if its socket is full. That it wakes on time and not needlessly, that
   a full socket is soon tried again, that t1 leaves out a hold-up just before the write, and that a
   dead link's socket is closed are only tested.
5. **No event is lost while the station runs.** Each reading that changes gets an event, which is
   kept until the control room acknowledges the frame that carried it. A connection begins at the
   first event that the control room hasn't acknowledged, and sends them in order, skipping none. No
   step leaves an event waiting while transfer is started and the window has room. Events that are
   waiting when an interrogation's statuses are sent go before its measurements. The unacknowledged
   events never pass their limit by more than 10,000. Waking a connection for a new event is only
   tested.
6. **No older reading on one connection.** The event for a change has its point's newest reading.
   Each report, and each point read's value, goes exactly where it was read among the events. No
   freeze has a lower total than an earlier one, before wrapping. A read of the totals gives the
   latest freeze, or before any, the running totals. That an interrogation is answered at all is
   only tested.
7. **A restart is announced.** The station's first event is the end of initialization, and no later
   event is one. Until the control room acknowledges it, it's each connection's first numbered
   frame, with the right bytes.
8. **Replies take turns.** The oldest reply goes first, but after two in a row have passed a waiting
   event or report, the event or report goes next. A point's value counts as a reply, but waits for
   the events from before its turn. The statuses or the totals are read as their confirmation is
   sent, and reports go in the order that they were read. That a termination comes last is only
   tested.
9. **The totals are exact.** They start at 0, never fall and can't overflow. Energy charged less
   energy discharged is exactly the change in what the battery holds, and only one rises at a time.
10. **Setting the clock disturbs nothing.** It may make a freeze, but it leaves the battery, the
    selection and every unacknowledged event as they were. The energy that flows, the timers and a
    selection's expiry go by elapsed time alone, and so does the clock once it's set. That it's the
    machine's until then, and that a changed reading's time tag comes from it, are only tested.
11. **Only the control room sets the clock or commands a freeze,** and only by a real command. The
    clock is set to the time in that command. A commanded freeze is made just when events have room,
    and without a period, nothing else makes one. That a good synchronization is accepted is only
    tested.
12. **Each good point read gets one answer,** in the order asked. It has that point's value as of
    the read's turn, the point's type, and the read's cause, originator and addresses. No step
    leaves a read waiting while transfer is started and the window has room. The battery is brought
    up to date before any value or report is read.
13. **A point read operates nothing.** Good or bad, it leaves the selection as it was, and doesn't
    execute a setpoint, set the clock or command a freeze. Time that has passed may still make
    events as it arrives.
14. **Only a later select undoes a stop.** The station counts each stop, modulo 2^64, and nothing
    else. A power other than 0 is executed only if that count is what it was at the select.
15. **Each boundary is frozen, however the station is held up.** See "A period's boundaries" below.
16. **Only a dead link is closed at t1.** A link is given up just when t1 has run out and its
    connection isn't catching up with its input. One that has no input isn't catching up. That
    catching up reaches every frame that had arrived, and that it ends under a flood, are only
    tested.

**After a hold-up.** The station remembers the latest gap of more than 1 s between its readings of
the battery. For 1 s after that, if it was longer than the select timeout, only 0 W can be selected.

**Freezes.** A freeze makes two events, 4001 first, with one tag and the next number. Each has its
total in whole watt-hours modulo 2^31, and the carry bit just if that has wrapped. Moving the clock
by more than 1 s marks the meter, and a freeze takes that mark as its adjusted bit. That the mark
lasts until the next freeze is only tested.

**A period's boundaries.** These hold for the years 1970 to 9999 and while events have room, if the
clock has been set or the machine's is found within 1 ms of it:
- As the clock runs on, each boundary is frozen, with its own tag and that instant's totals. That
  none is frozen twice on the way is only tested.
- Setting the clock forward freezes just the last boundary that it reaches.
- In both cases, the boundary that was last frozen is left out.

That no hold-up is taken for a step of the machine's clock, and that a real step is a jump, are only
tested.

**No panics.** Nothing in what the connections share can panic, and no bytes can make the frame or
message parsers panic. Running out of memory isn't covered.

**Checked at run time.** A connection checks that it's never ahead of the station's events, that no
waiting report or value is either, and that it acknowledges none that hasn't happened. Those checks,
and the other guards that `stet review --guards` lists, could end only that connection.

**Tested.** The tests run the real program on a simulated network and clock, and drive the built
program at its largest sizes (test/run.py). Two clients, of which one may not be the control room,
also take generated steps, which include stops, starts, deactivations and silences past t1 and t3.
They predict every reply, whose turn each numbered frame is, and when each acknowledgment, test and
closing is due. Generated commands, pauses and settings also compare the freezes with those of a
plain meter that goes a millisecond at a time. Hold-ups are among the generated steps. They're also
put between any two readings of a clock, and made in the built program by SIGSTOP. The station
hasn't been tried against another vendor's implementation.

## The code, in src/
| Files | Job |
|-|-|
| main, options, talk, receiver, sender | the command line, the listener and each connection's socket |
| frame, asdu, points | the bytes on the wire, and the points |
| session, link, selection, outbox | one connection's rules |
| station, battery, meter, station_clock, hold_ups, events | what the connections share |
| session_terms, station_terms | the terms that a session's claims and the station's use |
