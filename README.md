# Battery site telecontrol station

An IEC 60870-5-104 server for a simulated grid battery. A control room can interrogate it, gets
time-tagged events as the charge and the alarms change, and sets the power by select and execute.

    stet build
    tmp/main --listen 127.0.0.1:2404 --capacity-kwh 1000 --max-discharge-kw 500 --k 12 --t1 15s

`--help` lists the battery's limits, the windows (k, w) and the timeouts (t1, t2, t3, and a
selection's). There's no authentication, so anyone who can reach the port can command the battery.

This starts data transfer, selects and executes a discharge of 100 kW, and prints the bytes of the
confirmations and the events:

    python3 - <<'END'
    import socket, time
    station = socket.create_connection(("127.0.0.1", 2404))
    station.sendall(bytes.fromhex("6804 0700 0000"
                                  "6812 0000 0000 320106000100 b90b00 0000c842 80"
                                  "6812 0200 0000 320106000100 b90b00 0000c842 00"))
    time.sleep(1)
    print(station.recv(4096).hex(" "))
    END

## Points
Positive power discharges the battery, and negative power charges it. The common address is 1 by
default.

| Address | Point | Type when interrogated | Type as an event |
|-|-|-|-|
| 1001, 1002 | charging, discharging | M_SP_NA_1 (1) | M_SP_TB_1 (30) |
| 1003, 1004 | charge low, charge high: within `--alarm-margin` of a limit | 1 | 30 |
| 1005, 1006 | empty, full: at a limit | 1 | 30 |
| 2001 | state of charge, to 0.1% | M_ME_NC_1 (13) | M_ME_TF_1 (36) |
| 2002 | power that's flowing, in kW | 13 | 36 |
| 2003 | setpoint in force, in kW | 13 | 36 |

The commands are a general interrogation, C_IC_NA_1 (100), and a setpoint in kW at address 3001,
C_SE_NC_1 (50). NOTES.md has the finer rules.

## What's proved
- The setpoint changes only for an execute that matches its connection's unexpired selection, and
  an execute uses the selection up. Reading a command from its bytes is only tested.
- The setpoint is always within the rating and the charge within its limits, and no power is drawn
  from an empty battery or pushed into a full one.
- A link never has more than k frames unacknowledged, and sends numbered frames only while started.
- However full the window is, a link that's given the time acknowledges at w frames or t2, tests
  at t3 and gives up at t1, and never asks to sleep past one of those. Recording when frames
  arrived and left, and the loop that wakes the link and closes the socket, are only tested.
- Each reading that a change alters gets an event, and an event is kept until it's marked as
  acknowledged. A connection takes events in order, skipping none, and each of an interrogation's
  reports goes exactly where it was read among them. That every change is recorded, that the right
  events are marked, and where a new connection begins are only tested.
- No bytes can make the frame or message parsers panic.

The rest is tested: the bytes on the wire, sequence numbers, start and stop, and how the charge
moves. The tests run the real program on a simulated network and clock, try generated steps by two
control rooms, and drive the built program at its largest sizes (test/run.py). It hasn't been tried
against another vendor's implementation.

## The code, in src/
| Files | Job |
|-|-|
| main, options, talk | the command line, the listener and each connection's socket |
| frame, asdu, points | the bytes on the wire, and the points |
| session, link, selection, outbox | one connection's rules |
| station, battery, events | what the connections share |
