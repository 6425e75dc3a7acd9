# Battery site telecontrol station

This program lets a grid control room operate a simulated battery over TCP, by the telecontrol
protocol IEC 60870-5-104. The control room can ask for the battery's readings, is sent an event
whenever one changes, and sets the power by first selecting a value and then executing it. The
station also meters the energy that flows each way.

## Run it
    stet build
    tmp/main --listen 127.0.0.1:2404 --control-room 127.0.0.1

That serves a half-full battery of 1,000 kWh, rated at 500 kW. Add `--help` to see the options for
the battery, the meter and the link. Give `--control-room` once for each of the control room's IPv4
or IPv6 addresses.

Once the station says that it's listening, run the example client in another terminal:

    python3 example.py

It asks for all the readings and starts a discharge of 100 kW, which goes on after it has left. It
prints what it sends after `>`, and what it receives after `<`. With a fresh station, you'll see:

    > STARTDT
    < end of initialization
    > general interrogation
    < interrogation confirmed
    < report 1001=0 1002=0 1003=0 1004=0 1005=0 1006=0
    < report 2001=50 2002=0 2003=0
    < interrogation finished
    > select 100 kW
    < setpoint confirmed
    > execute 100 kW
    < setpoint confirmed
    < setpoint finished
    < event 1002=1
    < event 2002=100
    < event 2003=100

The reports show an idle battery at 50%, and the events say that it's now discharging at 100 kW.

## Points and commands
Each reading is a *point* with an address. Positive power discharges the battery, and negative power
charges it. The station's own address, the *common address*, is 1 by default.

| Address | Point | Type when asked for | Type as an event |
|-|-|-|-|
| 1001, 1002 | charging, discharging | M_SP_NA_1 (1) | M_SP_TB_1 (30) |
| 1003, 1004 | charge low, charge high: within `--alarm-margin` of a limit | 1 | 30 |
| 1005, 1006 | empty, full: at a limit | 1 | 30 |
| 2001 | state of charge, to 0.1% | M_ME_NC_1 (13) | M_ME_TF_1 (36) |
| 2002 | power that's flowing, in kW | 13 | 36 |
| 2003 | setpoint in force, in kW | 13 | 36 |
| 4001, 4002 | *totals* of energy charged and discharged, in Wh | M_IT_NA_1 (15) | M_IT_TB_1 (37) |

- A **general interrogation**, C_IC_NA_1 (100), reports every point but the totals.
- A **point read**, C_RD_NA_1 (102), asks for one of those points. Its only answer is the value,
  with cause 5.
- A **setpoint**, C_SE_NC_1 (50) at address 3001, selects or executes a power in kW. An accepted
  execute that rounds to 0 W is called a *stop*.
- A **counter interrogation**, C_CI_NA_1 (101), reads the totals with qualifier 5. With qualifier
  69 it makes a *freeze*, which takes both totals at one instant and makes an event of each.
- A **clock synchronization**, C_CS_NA_1 (103), sets the station's clock, and never the machine's.

With `--meter-period 15m`, or any whole seconds that divide 24 hours, the station also makes a
freeze at each *boundary* between periods, counted from midnight UTC on its clock.

## The link
A client sends the frame *STARTDT* to turn data transfer on, and *STOPDT* to turn it off. Neither
changes the power. Commands, replies and events then go in numbered frames, which the other side has
to acknowledge. These options have the standard's names:

| Option | Default | Meaning |
|-|-|-|
| `--k` | 12 | Sending pauses while k frames are unacknowledged. This is the *window*. |
| `--w` | 8 | The station acknowledges after w frames at the latest. |
| `--t1` | 15s | It closes a link that leaves a frame or a test unanswered for this long. |
| `--t2` | 10s | It acknowledges each frame within this time. |
| `--t3` | 20s | It sends a test to a client that has been silent for this long. |

## Limits
**Clients are trusted.** There's no authentication, so anyone who can reach the port can set the
power. Only setting the clock, commanding a freeze and clearing events are kept to the control room.
- Without `--control-room`, every client counts as the control room, so a laptop can acknowledge an
  alarm that the real one then never gets.
- Clients at one address, as behind a NAT or a proxy, can't be told apart.
- While 100,000 events await the control room's acknowledgment, any setpoint but 0 is refused and no
  freeze is made. With the control room away, `--meter-period 1s` gets there in 14 hours.
- Any client that keeps changing the power can make that many events in seconds, which locks the
  control room out, costs it freezes for good, and delays its alarms and readings by minutes.
- Any client can flood the log, since it can always make a stop, and each one is logged.

**Nothing is saved across a restart,** not even the totals or the unacknowledged events. Each run's
first event is an *end of initialization*, M_EI_NA_1 (70) with cause 4, which is the control room's
cue to interrogate.

**The meter trusts the clock.** The first freeze after the clock is moved by more than 1 s has the
*adjusted* bit, but whoever bills by the totals should know three things:
- If the clock is set back, a boundary can be frozen twice, with two different totals.
- If the clock is wrongly set past a boundary, that boundary is frozen at once, and it isn't frozen
  again with its true totals when the clock has been put right.
- Settings of 1 s or less can add up to a period that's much too short or long, with no adjusted
  bit.

**A stall of the machine, or *hold-up*, hides when things happened.** Afterward the station makes
the freezes that it missed, and reads what has reached it before it gives a link up. For 1 s after a
hold-up that was longer than both 1 s and `--select-timeout`, it refuses to select any power but 0.
- An alarm that arose in a hold-up is tagged with the hold-up's end, and no flag says so.
- Frames that wait on different connections may be read in any order, and the execute that's read
  last wins. So a select and its execute that were both sent before a stop can still start the
  battery, if both are read after it.
- A command counts from when the station reads it. A synchronization that waited 5 s leaves the
  clock 5 s slow. A select and an execute that waited through a shorter hold-up are carried out,
  even if their client has gone.

NOTES.md has the rules that must always hold, and the finer points of behavior.

## What's proved
`stet prove` proves these for every input. Each proof covers one *step*, which is all that the
station does when a frame arrives or a connection wakes, or else one change to what the connections
share. What the station promises to send is proved for a connection that stays open, with data
transfer on and room in its window.

- **Select before execute.** The setpoint changes only for an execute that matches an unexpired,
  unused selection on the same connection. A power other than 0 can't be selected just after a long
  hold-up, or executed if the station's count of stops has changed since its select.
- **The battery** stays within its rating and its limits of charge.
- **The window.** Frames are numbered and written in order, and at most k are unacknowledged.
- **The timers.** However full the window is, a step sends each acknowledgment and test that's due.
  If t1 has run out it gives the link up, unless it's catching up with frames that have arrived.
- **No event is lost.** Each changed reading gets an event, which is kept until the control room
  acknowledges it. A connection sends them in order, from the first that's unacknowledged, and a
  run's first is the end of initialization.
- **Readings keep their order.** On one connection, each report and value goes where it was read
  among the events. No more than two replies in a row pass a waiting event or report.
- **A good point read** gets one answer, of an up-to-date battery. No point read operates anything.
- **The totals** account exactly for the change in what the battery holds, and never fall.
- **Only the control room** sets the clock or commands a freeze. Setting the clock changes neither
  the battery, a selection, a timer nor an unacknowledged event.
- **Each boundary** that the clock runs past is frozen with that instant's totals, unless it was the
  last one frozen or too many events are waiting. That's for the years 1970 to 9999, and a clock
  that has been set or is within 1 ms of the machine's.
- **Nothing panics** in the parsers or in what the connections share, unless memory runs out.

## What's only tested
- **A whole run.** That includes that a connection wakes for each timer and event, that a full
  socket is tried again, and that a connection is closed just for the reasons in NOTES.md.
- **The numbers that you receive.** No proof covers how much energy flows, what each point reads
  from the battery, turning kW into watts, or most of the bytes of events, reports and replies.
- **That good commands work.** A select or a synchronization is accepted, a selection lasts until
  its timeout or a deactivation, and an interrogation is answered and then finished.
- **Hold-ups.** One just before a write doesn't count toward t1. Catching up reaches every frame
  that had arrived, and ends under a flood. No hold-up is taken for a jump of the machine's clock.
- **The clock.** It follows the machine's until it's set, and gives a changed reading its time tag.
  No boundary is frozen twice as it runs on, and the adjusted bit waits for the next freeze.
- **The options** reach the code that they're for, and `--control-room` matches the right addresses.

`stet test` runs the real program on a simulated network and clock, and compares generated steps
with plain models of two clients and of the meter. With `--scripts` it also drives the built program
over real sockets, at its largest sizes. The station hasn't been tried with another vendor's client.

A few things are checked as the station runs, such as that no connection is ahead of its events.
`stet review --guards` lists them. If one fails, it ends only that connection.

## The code
| In src/ | Job |
|-|-|
| main, options | read the command line, and listen |
| talk, receiver, sender | run one connection's socket, and give a dead link up |
| frame, asdu, points | read and write the bytes on the wire, and name the points |
| session, link, selection, outbox | decide what one connection does, and what it sends |
| station, battery, meter, station_clock, hold_ups, events | hold what the connections share |
| session_rules, station_terms | spell out what a session and the station claim |
| testing/ | holds the helpers that the tests share |

Each module's tests are beside it, in a .tests file.
