# Reviews

## 2027-01-06, at 84cd455
I drove the built station over real sockets, with a client of my own, and found one bug.

### Bug: until the clock is set, a busy station that's held up makes wrong freezes
Energy is put in the wrong period, and boundaries are skipped, frozen early and frozen twice. No
flag says so.

**Input.** Run with `--meter-period 1s --capacity-kwh 100000000 --control-room 127.0.0.1`, and send
no clock synchronization. The control room starts transfer, executes 360 kW and acknowledges
everything. A client at 127.0.0.2 sends the acknowledgment `68 04 01 00 00 00` as fast as it can.
Stop the station by SIGSTOP, and send SIGCONT 3.3 s later. It's a race, so do that some twenty
times. Both of my runs of 22 showed it, several times each.

**Right answer.** One freeze for each second, none before its time, and each 4002 exactly 100 Wh
above the last. NOTES.md says that a period's freeze "has the totals of that instant", and "if the
station is held up, it then makes each that it missed". The machine's clock was never stepped.

**What it did.** Seconds 04 and 05 were never frozen, 06 has 282 Wh too little, and 07 to 09 came
before their time and then again with other totals:

| Tag | 4002 | Right | Last byte | Received by |
|-|-|-|-|-|
| 09:32:03 | 1284 | 1284 | `0e` | 09:32:03.2 |
| 09:32:06 | 1302 | 1584 | `0f` | 09:32:06.9 |
| 09:32:07, 08, 09 | 1354, 1454, 1554 | 1684, 1784, 1884 | `10` to `12` | 09:32:06.9 |
| 09:32:07, 08, 09 | 1684, 1784, 1884 | no second freeze | `13` to `15` | 09:32:10.6 |

- With `--meter-period 1m` and one stop from 5 s before a boundary until 5 s after it, 2 of 14 runs
  gave a total that was 500 Wh short, as in 4767 for 5267. It wasn't frozen again. Another 16 runs,
  all at once on four cores, were right.
- It needs no signal. With that client, and eight busy loops on the station's core, 42 of 89
  seconds had from 97 to 103 Wh in place of 100.
- I never saw it once the clock had been set, on an idle station, or when the other client only
  sent point reads, twelve at a time.

### For the owner to decide
README.md or NOTES.md allows each of these. I tried them, and each could hurt.
1. **Any client can command the battery, even with `--control-room`.** One at another address turned
   the control room's discharge of 100 kW into a charge of 500 kW, while the control room held a
   selection. The log doesn't say who did it. Should setpoints be the control room's alone?
2. **Any client can lock the control room out, and cost it meter readings.** One that kept executing
   100 and -100 kW made 100,000 events in under 2 s, though the control room was connected and
   acknowledged every 50 ms. The control room's select was then refused, and boundaries went
   unfrozen for good. With the default k, it took in 240 events a second. At that rate a point read,
   an interrogation or a new alarm waits 7 minutes behind such a backlog.
3. **Without `--control-room`, a laptop takes the alarms.** It acknowledged "empty", and the control
   room got no event when it reconnected. Should the option be required?
4. **The power stays on when the link is lost,** until the battery reaches a limit. That includes an
   execute whose confirmation was never sent, because the window was full until t1.
5. **A restart loses the meter.** Nothing is saved, so the totals are 0 again, and freezes that
   weren't acknowledged are gone, though the site is paid by them.
6. **A stopped connection replays old readings.** After its STARTDT it gave 100 kW and then 0, which
   the control room had already acknowledged on another connection.
7. **A boundary can have two totals.** After settings of 12:14:59.9, 12:29:59.9 and 12:14:59.9, 12:15
   was frozen twice. The second has the adjusted bit, and whoever bills has to choose.

### Also tried, and right
- Point reads, good and bad, and 9,000 of them with both interrogations behind 100,000 events. Both
  connections got the same events in the same order.
- Setpoints at and just past the rating, -0, NaN, infinity and fractions of a watt. Broadcasts, the
  test bit, leap days, second 60 and the end of 2099. Options at their limits.
- Frames that came a byte at a time or stalled, a half-closed socket, and a flood from another
  client, during which the control room's reads took 3 ms at most.
- Thousands of connections from one address. The control room's open connection was unharmed. The
  listener refused a new one just after a burst of 8,000, and took one 3 s after a burst of 2,900.

I didn't step the machine's clock, or try IPv6 or another vendor's client.

### What's called proved
In a scratch copy, every claim was still proved with these four slips, so README.md now names the
gaps: closing the connection at a good command, dropping a selection at an acknowledgment, halving
a total as it's written out, and not bringing the battery up to date for a point read. The last one
passed every test too.
