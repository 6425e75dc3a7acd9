# Reviews
The three bugs below have been fixed, and so has the abandoned command in question 9. The owner has
settled the other questions as the program stands.

## 2027-01-06, at 84cd455
I drove the built station over real sockets, with a client of my own, and found one bug.

### Bug: until the clock is set, a busy station that's held up makes wrong freezes
Energy is put in the wrong period, and boundaries are skipped, frozen early and frozen twice. No
flag says so.

**Input.** Run with `--meter-period 1s --capacity-kwh 100000000 --control-room 127.0.0.1`, and send
no clock synchronization. The control room starts transfer, executes 360 kW and acknowledges
everything. A client at 127.0.0.2 sends the acknowledgment `68 04 01 00 00 00` as fast as it can.
Stop the station by SIGSTOP, and send SIGCONT 3.3 s later. It's a race, so do that some twenty
times. Both of my runs of 22 showed it, several times each.

**Right answer.** One freeze for each second, none before its time, and each 4002 exactly 100 Wh
above the last. NOTES.md says that a period's freeze "has the totals of that instant", and "if the
station is held up, it then makes each that it missed". The machine's clock was never stepped.

**What it did.** Seconds 04 and 05 were never frozen, 06 has 282 Wh too little, and 07 to 09 came
before their time and then again with other totals:

| Tag | 4002 | Right | Last byte | Received by |
|-|-|-|-|-|
| 09:32:03 | 1284 | 1284 | `0e` | 09:32:03.2 |
| 09:32:06 | 1302 | 1584 | `0f` | 09:32:06.9 |
| 09:32:07, 08, 09 | 1354, 1454, 1554 | 1684, 1784, 1884 | `10` to `12` | 09:32:06.9 |
| 09:32:07, 08, 09 | 1684, 1784, 1884 | no second freeze | `13` to `15` | 09:32:10.6 |

- With `--meter-period 1m` and one stop from 5 s before a boundary until 5 s after it, 2 of 14 runs
  gave a total that was 500 Wh short, as in 4767 for 5267. It wasn't frozen again. Another 16 runs,
  all at once on four cores, were right.
- It needs no signal. With that client, and eight busy loops on the station's core, 42 of 89
  seconds had from 97 to 103 Wh in place of 100.
- I never saw it once the clock had been set, on an idle station, or when the other client only
  sent point reads, twelve at a time.

### For the owner to decide
README.md or NOTES.md allows each of these. I tried them, and each could hurt.
1. **Any client can command the battery, even with `--control-room`.** One at another address turned
   the control room's discharge of 100 kW into a charge of 500 kW, while the control room held a
   selection. The log doesn't say who did it. Should setpoints be the control room's alone?
2. **Any client can lock the control room out, and cost it meter readings.** One that kept executing
   100 and -100 kW made 100,000 events in under 2 s, though the control room was connected and
   acknowledged every 50 ms. The control room's select was then refused, and boundaries went
   unfrozen for good. With the default k, it took in 240 events a second. At that rate a point read,
   an interrogation or a new alarm waits 7 minutes behind such a backlog.
3. **Without `--control-room`, a laptop takes the alarms.** It acknowledged "empty", and the control
   room got no event when it reconnected. Should the option be required?
4. **The power stays on when the link is lost,** until the battery reaches a limit. That includes an
   execute whose confirmation was never sent, because the window was full until t1.
5. **A restart loses the meter.** Nothing is saved, so the totals are 0 again, and freezes that
   weren't acknowledged are gone, though the site is paid by them.
6. **A stopped connection replays old readings.** After its STARTDT it gave 100 kW and then 0, which
   the control room had already acknowledged on another connection.
7. **A boundary can have two totals.** After settings of 12:14:59.9, 12:29:59.9 and 12:14:59.9, 12:15
   was frozen twice. The second has the adjusted bit, and whoever bills has to choose.

### Also tried, and right
- Point reads, good and bad, and 9,000 of them with both interrogations behind 100,000 events. Both
  connections got the same events in the same order.
- Setpoints at and just past the rating, -0, NaN, infinity and fractions of a watt. Broadcasts, the
  test bit, leap days, second 60 and the end of 2099. Options at their limits.
- Frames that came a byte at a time or stalled, a half-closed socket, and a flood from another
  client, during which the control room's reads took 3 ms at most.
- Thousands of connections from one address. The control room's open connection was unharmed. The
  listener refused a new one just after a burst of 8,000, and took one 3 s after a burst of 2,900.

I didn't step the machine's clock, or try IPv6 or another vendor's client.

### What's called proved
In a scratch copy, every claim was still proved with these four slips, so README.md now names the
gaps: closing the connection at a good command, dropping a selection at an acknowledgment, halving
a total as it's written out, and not bringing the battery up to date for a point read. The last one
passed every test too.

## 2027-01-06, at af55561
A second review, of what the first didn't try, again over real sockets. I found two bugs. Both need
the station to be held up, which I did by SIGSTOP and SIGCONT. The code hasn't changed, so the first
review's bug is still open.

### Bug: after a short hold-up, an earlier execute can undo a later stop
**Input.** Run with `--capacity-kwh 100000000 --control-room 127.0.0.1`. A laptop at 127.0.0.2
selects 500 kW, the control room selects 0, and both are confirmed. Hold the station for 170 ms.
Meanwhile the laptop sends three point reads and its execute, and 100 ms later the control room
sends its execute. Then read 2002. It's a race, so do that 200 times. I ran four at once.

**Right answer.** 0 kW. The stop reached the machine 100 ms after the other execute, and NOTES.md
says that "the latest execute wins".

**What it did.** In 8 of 200 runs, the stop was confirmed and terminated, and the battery was left
discharging at 500 kW.

| Reads before the laptop's execute | The stop comes later by | Left at 500 kW |
|-|-|-|
| 0 | 100 ms | 0 of 200 |
| 1, 3, 9 | 100 ms | 3, 8 and 7 of 200 |
| 9 | 2 s, in a longer hold | 0 of 60 |
| 1,000 | 2 s, in a longer hold | 8 of 20 |
| 9, 1,000 | 100 ms, with no hold | 0 of 40 each |

### Bug: after a hold-up, a link that acknowledged in time is closed as dead
This one is milder, since no event is lost.

**Input.** Run with `--capacity-kwh 100000000` and the default timers. Start transfer, and get the
end of initialization at 0 s. Hold the station from 9 s to 15.5 s. Send the test `68 04 43 00 00 00`
at 9.5 s, and the acknowledgment `68 04 01 00 02 00` at 10 s, which is the usual t2.

**Right answer.** The test is confirmed and the link stays open. The acknowledgment came 5 s inside
t1, and SPEC.md has t1 close a dead link. It does stay open without the test, or without the hold.

**What it did.** In 5 of 5 runs it closed the link, and logged that "it didn't acknowledge a frame
or a test within t1". With a select of 100 kW at 8 s, and its execute in place of the test, it set
the power and then closed the link with no confirmation, though the window had room (5 of 5).

### For the owner to decide
These go on from the first review's list. I tried each, and none breaks a written rule.

8. **One wrong synchronization costs a boundary its true total.** With `--meter-period 15m` and
   360 kW, I set the clock a minute fast at 12:14:51, and put it right a second later. 12:15 was
   frozen at the mistake, 900 Wh short and with the adjusted bit. The real 12:15 got no freeze.
9. **A command's age counts from when the station reads it.** A client sent a select and an execute
   of 500 kW together, as README.md's example does, to a station that was held for 20 s. It gave up
   and closed after 15 s, and the battery started 5 s after that. An execute sent 3 s after its
   select passed `--select-timeout 1s` in the same way, and a synchronization that waited 5 s left
   the clock 5 s slow. Should commands that waited through a hold-up be refused?
10. **An alarm in a hold-up is tagged with the hold-up's end.** The battery emptied at 12:00:01, as
    the freezes showed, but "empty" and 0 kW were tagged 12:00:05.270, with no flag.
11. **Small settings add up with no adjusted bit.** After eight of 0.9 s each, a period of 10 s at
    360 kW had 330 Wh in place of 1,000, and no flag.
12. **Any client can flood the log.** An execute of 0 is always accepted and logged, and one client
    made 202,000 lines in 3 s, with `--k 32767`.

### Also tried, and right
- 24 random runs of 25 s, with the clock set and k from 1 to 50. A laptop watched while the control
  room reconnected some 90 times a run, from two addresses, among setpoints, reads, interrogations,
  stops and hold-ups. No event was lost, every reported reading matched the events before it, and
  no boundary was skipped.
- IPv6 on loopback, mapped addresses, and empty or odd values of `--control-room`. Timers from 1 µs
  to 200,000 days, and ratings of 0.
- t1, t2 and t3 while half a frame waited, and a stream whose every write ended inside a frame.
- Gaps that README.md names: a point read is up to date, a selection lasts through other commands
  until its timeout, and a deactivation ends it.
- A set clock kept time under a flood, and the control room connected at once while 50 connections
  flooded. 42,000 of the longest frames reached a reader that had paused, at the largest k.
- Memory stayed level over 15,000 reset connections, and over 2 million frames on one connection.
- A restart on the same port after SIGTERM, SIGINT, SIGHUP and SIGKILL, with a full window.

I didn't step the machine's clock or try another vendor's client either. As the issue asked, I
didn't go through what README.md calls proved.
