#!/usr/bin/env python3
"""Drives the built station over real sockets, at its largest sizes, with a client of its own."""
import contextlib
import datetime
import os
import pathlib
import signal
import socket
import struct
import subprocess
import sys
import textwrap
import threading
import time

STARTDT, STARTDT_CONFIRMED, TEST, TEST_CONFIRMED = 0x07, 0x0B, 0x43, 0x83
CONFIRMED, FINISHED, REFUSED = 7, 10, 0x47
SELECT_BIT = 0x80
INTERROGATION = bytes([100, 1, 6, 0, 1, 0, 0, 0, 0, 20])
INITIALIZED = bytes([70, 1, 4, 0, 1, 0, 0, 0, 0, 0])
READ_TOTALS = bytes.fromhex("65 01 06 00 01 00 00 00 00 05")
FREEZE = bytes.fromhex("65 01 06 00 01 00 00 00 00 45")
SYNCHRONIZE = bytes.fromhex("67 01 06 00 01 00 00 00 00 00 00 1e 0c 0f 06 1e")  # 12:30 in June 2030

COMMAND = [os.environ["PROGRAM"], "--listen", "127.0.0.1:" + os.environ["PORT"]]

# A battery so large that its charge, to 0.1%, stays as it is and makes no events.
STEADY_CHARGE = "--capacity-kwh 100000000"


@contextlib.contextmanager
def station(*flags):
    command = COMMAND + " ".join(flags).split()
    with open("station.log", "w") as log:
        process = subprocess.Popen(command, stdout=subprocess.PIPE, stderr=log)
    try:
        assert process.stdout.readline().startswith(b"listening")
        yield process
        process.terminate()
        assert process.wait(10) == 0
    finally:
        process.kill()


@contextlib.contextmanager
def held_up(process, seconds):
    process.send_signal(signal.SIGSTOP)
    os.waitpid(process.pid, os.WUNTRACED)
    end = time.monotonic() + seconds
    yield
    time.sleep(max(end - time.monotonic(), 0))
    process.send_signal(signal.SIGCONT)


def setpoint_command(kilowatts, qualifier):
    return bytes([50, 1, 6, 0, 1, 0, 0xB9, 0x0B, 0]) + struct.pack("<fB", kilowatts, qualifier)


def select(kilowatts):
    return setpoint_command(kilowatts, SELECT_BIT)


def execute(kilowatts):
    return setpoint_command(kilowatts, 0)


def read_point(address):
    return bytes([102, 1, 5, 0, 1, 0]) + address.to_bytes(3, "little")


def with_byte(message, at, value):
    return message[:at] + bytes([value]) + message[at + 1 :]


def tag_time(tag):
    ms, minute, hour, day, month, year = struct.unpack("<H5B", tag)
    utc = datetime.timezone.utc
    start = datetime.datetime(2000 + year, month, day & 31, hour, minute, tzinfo=utc)
    assert day >> 5 == start.isoweekday()
    return start.timestamp() + ms / 1000


class Client:
    def __init__(self, source="127.0.0.1"):
        port = int(os.environ["PORT"])
        self.socket = socket.create_connection(("127.0.0.1", port), 30, (source, 0))
        self.socket.setsockopt(socket.IPPROTO_TCP, socket.TCP_NODELAY, 1)
        self.input = self.socket.makefile("rb")
        self.sent = self.received = self.acknowledged = 0
        self.events = []  # (address, value, time tag)
        self.frozen = []  # (address, watt-hours, last byte, time)
        self.send_frame(STARTDT, 0)
        assert self.read_frame() == bytes([STARTDT_CONFIRMED, 0, 0, 0])

    def send_frame(self, first, second, message=b""):
        self.socket.sendall(struct.pack("<BBHH", 0x68, 4 + len(message), first, second) + message)

    def read_frame(self):
        head = self.input.read(2)
        if not head:
            return None
        assert head[0] == 0x68
        return self.input.read(head[1])

    def ask(self, message):
        self.send_frame(self.sent % 32768 * 2, self.acknowledged % 32768 * 2, message)
        self.sent += 1

    def acknowledge(self):
        self.acknowledged = self.received
        self.send_frame(1, self.received % 32768 * 2)

    def read_message(self):
        while (frame := self.read_frame())[0] & 1:
            pass
        message = self.take_in(frame)
        if self.received - self.acknowledged >= 8:
            self.acknowledge()
        return message

    def take_in(self, frame):
        assert frame is not None, "the station closed the connection"
        assert struct.unpack_from("<H", frame)[0] == self.received % 32768 * 2
        self.received += 1
        message = frame[4:]
        if message[0] in (30, 36):
            value = message[9] if message[0] == 30 else struct.unpack_from("<f", message, 9)[0]
            self.events.append((struct.unpack_from("<H", message, 6)[0], value, message[-7:]))
        if message[0] == 37:
            self.frozen.append((*struct.unpack_from("<HxiB", message, 6), tag_time(message[-7:])))
        return message

    def read_reply(self, type_id):
        while (message := self.read_message())[0] != type_id:
            pass
        return message[2]

    def operate(self, kilowatts):
        self.ask(select(kilowatts))
        assert self.read_reply(50) == CONFIRMED
        self.ask(execute(kilowatts))
        assert [self.read_reply(50), self.read_reply(50)] == [CONFIRMED, FINISHED]

    def measure(self, address):
        self.ask(read_point(address))
        return struct.unpack_from("<f", self.drain()[-1], 9)[0]

    def interrogate(self):
        self.ask(INTERROGATION)
        assert [self.read_reply(100), self.read_reply(100)] == [CONFIRMED, FINISHED]

    def drain(self):
        """Acknowledges until nothing more comes, and returns the messages that did."""
        messages = []
        while True:
            # What an acknowledgment releases comes before the confirmation of a test after it.
            self.acknowledge()
            self.send_frame(TEST, 0)
            frames = iter(self.read_frame, bytes([TEST_CONFIRMED, 0, 0, 0]))
            more = [self.take_in(frame) for frame in frames]
            if not more:
                return messages
            messages += more

    def flood(self):
        """Acknowledges nothing, as fast as it can, until the station closes the connection."""

        def send():
            with contextlib.suppress(OSError):
                while True:
                    self.socket.sendall(bytes.fromhex("68 04 01 00 00 00") * 10_000)

        threading.Thread(target=send, daemon=True).start()

    def close(self):
        self.input.close()
        self.socket.close()

    def values(self, address):
        return [value for at, value, _ in self.events if at == address]


def many_clients_see_a_discharge():
    with station("--capacity-kwh 1 --max-discharge-kw 1440"):
        clients = [Client() for _ in range(100)]
        clients[0].operate(1440)
        for client in clients:
            while client.values(2002) != [1440, 0]:
                client.read_message()
            assert client.events == clients[0].events
        charges = clients[0].values(2001)
        assert charges == sorted(set(charges), reverse=True) and charges[-1] == 10

        assert abs(tag_time(clients[0].events[-1][2]) - time.time()) < 60


def events_are_kept_until_the_control_room_acknowledges_them():
    for flags, is_kept in [
        ("--control-room 127.0.0.1", True),
        ("--control-room ::ffff:127.0.0.1 --control-room ::1", True),
        ("--control-room 127.0.0.1 --control-room 127.0.0.2", False),
        ("", False),
    ]:
        with station(STEADY_CHARGE, flags):
            laptop = Client("127.0.0.2")
            assert laptop.read_message() == INITIALIZED
            laptop.operate(100)
            events = laptop.drain()
            assert [event[:2] for event in laptop.events] == [(1002, 1), (2002, 100), (2003, 100)]
            assert Client().drain() == ([INITIALIZED] + events if is_kept else [])
            assert Client().drain() == Client("127.0.0.2").drain() == []


def a_laptop_does_not_take_the_alarms():
    with station("--control-room 127.0.0.1 --capacity-kwh 1 --initial-percent 20"):
        room = Client()
        room.drain()
        room.operate(500)
        room.close()

        laptop = Client("127.0.0.2")
        while laptop.values(2002) != [500, 0]:
            laptop.read_message()
        laptop.drain()

        room = Client()
        room.drain()
        assert room.events == laptop.events and room.values(1003) == room.values(1005) == [1]


def numbers_wrap_around():
    with station():
        client = Client()
        for count in range(17_000):
            client.operate(count % 2 + 1)
        client.interrogate()
        assert client.sent > 32768 and client.values(2003) == [1, 2] * 8500


def leave_the_largest_backlog(source="127.0.0.1"):
    """Returns the setpoints that were asked for."""
    # These clients acknowledge nothing. Each execute reverses the power and so makes four events,
    # and only 100,000 may wait, so the last executes are refused.
    asked = []
    for _ in range(9):
        client = Client(source)
        for _ in range(3000):
            kilowatts = (len(asked) % 400 + 1) * (-1) ** len(asked)
            client.ask(select(kilowatts))
            client.ask(execute(kilowatts))
            asked.append(kilowatts)
        client.send_frame(TEST, 0)
        while client.read_frame()[0] != TEST_CONFIRMED:
            pass
    return asked


def the_largest_backlog_arrives_through_the_largest_window():
    with station(STEADY_CHARGE, "--k 32767 --t1 60s"):
        asked = leave_the_largest_backlog()
        client = Client()
        assert client.read_message() == INITIALIZED
        client.interrogate()
        setpoints = client.values(2003)
        assert 100_000 <= 1 + len(client.events) < 100_004
        assert setpoints == asked[: len(setpoints)]
        client.operate(1)


def only_the_control_room_clears_the_largest_backlog():
    with station(STEADY_CHARGE, "--control-room 127.0.0.2 --k 32767 --t1 60s"):
        leave_the_largest_backlog()
        laptop = Client()
        laptop.interrogate()
        laptop.acknowledge()
        laptop.ask(select(1))
        assert laptop.read_reply(50) == REFUSED

        room = Client("127.0.0.2")
        assert room.read_message() == INITIALIZED
        room.interrogate()
        assert room.events == laptop.events and 1 + len(room.events) >= 100_000
        room.operate(1)


def a_slow_reader_gets_further_with_each_connection():
    with station(STEADY_CHARGE, "--k 32767 --t1 60s"):
        asked = leave_the_largest_backlog()

        # Each reads and acknowledges 800 events of a window that the socket can't hold, and leaves.
        setpoints = []
        for _ in range(3):
            client = Client()
            while client.received < 800:
                client.read_message()
            setpoints += client.values(2003)
            time.sleep(1)
            client.close()
        assert setpoints == asked[: len(setpoints)]


def refused_commands_change_nothing():
    with station(STEADY_CHARGE, "--control-room 127.0.0.1"):
        room, laptop = Client(), Client("127.0.0.2")
        assert laptop.drain() == room.drain() == [INITIALIZED]
        commands = (SYNCHRONIZE, READ_TOTALS, FREEZE)
        for client, message, cause in [
            (room, with_byte(with_byte(SYNCHRONIZE, 13, 30), 14, 2), REFUSED),  # 30 February
            (room, with_byte(SYNCHRONIZE, 11, 60), REFUSED),  # minute 60
            (room, with_byte(SYNCHRONIZE, 11, 0x80 + 30), REFUSED),  # invalid
            *[(room, with_byte(READ_TOTALS, 9, qualifier), REFUSED) for qualifier in (1, 133, 197)],
            *[(room, with_byte(good, 2, 8), 0x40 + 45) for good in commands],
            *[(room, with_byte(good, 6, 1), 0x40 + 47) for good in commands],
            (laptop, SYNCHRONIZE, REFUSED),
            (laptop, FREEZE, REFUSED),
        ]:
            client.ask(message)
            assert client.drain() == [with_byte(message, 2, cause)]

        zeros = bytes.fromhex("0f 02 25 00 01 00 a1 0f 00 00 00 00 00 00 a2 0f 00 00 00 00 00 00")
        broadcast = READ_TOTALS[:4] + b"\xff\xff" + READ_TOTALS[6:]
        answers = [with_byte(READ_TOTALS, 2, CONFIRMED), zeros, with_byte(READ_TOTALS, 2, FINISHED)]
        for client, message in [(room, broadcast), (laptop, READ_TOTALS)]:
            client.ask(message)
            assert client.drain() == answers

        room.operate(1)
        assert len(room.drain()) == 3 and abs(tag_time(room.events[0][2]) - time.time()) < 60


def no_freeze_is_made_behind_the_largest_backlog():
    with station(STEADY_CHARGE, "--control-room 127.0.0.1 --k 32767 --t1 60s"):
        leave_the_largest_backlog("127.0.0.2")
        room = Client()
        room.ask(FREEZE)
        assert room.read_reply(101) == REFUSED
        room.drain()
        room.ask(FREEZE)
        assert [room.read_reply(101), room.read_reply(101)] == [CONFIRMED, FINISHED]
        room.drain()
        assert [(total[0], total[2]) for total in room.frozen] == [(4001, 1), (4002, 1)]


def each_second_is_metered_exactly_through_a_stall():
    for is_set in (False, True):
        with station(STEADY_CHARGE, "--meter-period 1s") as process:
            room = Client()
            if is_set:
                room.ask(SYNCHRONIZE)
            room.operate(360)
            room.drain()
            room.frozen.clear()

            with held_up(process, 2.2):
                pass
            while len(room.frozen) < 6:
                room.read_message()

            _, first, last_byte, began = room.frozen[1]
            assert began % 1 == 0
            assert [(at, value, byte % 32, tag) for at, value, byte, tag in room.frozen] == [
                (at, value, (last_byte + second) % 32, began + second)
                for second in range(3)
                for at, value in [(4001, 0), (4002, first + 100 * second)]
            ]


def any_client_may_read_a_point():
    with station(STEADY_CHARGE, "--initial-percent 12 --control-room 127.0.0.1"):
        room, laptop = Client(), Client("127.0.0.2")
        assert laptop.drain() == room.drain() == [INITIALIZED]
        laptop.ask(bytes.fromhex("66 01 05 09 01 00 eb 03 00"))
        assert laptop.drain() == [bytes.fromhex("01 01 05 09 01 00 eb 03 00 01")]
        laptop.ask(read_point(1005))
        assert laptop.drain() == [bytes.fromhex("01 01 05 00 01 00 ed 03 00 00")]
        assert room.drain() == []


def the_most_point_reads_wait_behind_the_largest_backlog():
    with station(STEADY_CHARGE, "--w 32767 --t1 120s --t2 60s"):
        leave_the_largest_backlog()
        client = Client()
        addresses = [2003, 1001, 2001, 1006] * 2500
        for address in addresses:
            client.ask(read_point(address))
        messages = client.drain()
        assert 1 + len(client.events) >= 100_000
        values = messages[1 + len(client.events) :]
        assert [struct.unpack_from("<H", value, 6)[0] for value in values] == addresses
        assert struct.unpack_from("<f", values[0], 9)[0] == client.values(2003)[-1]


def a_dead_link_is_closed():
    with station("--k 1 --t1 2s --t2 100ms --t3 500ms"):
        client = Client()
        assert client.read_message() == INITIALIZED
        client.acknowledge()
        began = time.monotonic()
        client.ask(INTERROGATION)
        frames = list(iter(client.read_frame, None))
        assert [frame[0] for frame in frames] == [1 * 2, TEST]
        assert 2 <= time.monotonic() - began < 10


def an_earlier_execute_does_not_undo_a_stop():
    with station(STEADY_CHARGE, "--w 32767") as process:
        room, laptop = Client(), Client("127.0.0.2")
        for reads in [9, 1000] * 10:
            for client, kilowatts in [(laptop, 500), (room, 0)]:
                client.ask(select(kilowatts))
                assert client.read_reply(50) == CONFIRMED
            with held_up(process, 0.17):
                for _ in range(reads):
                    laptop.ask(read_point(2001))
                laptop.ask(execute(500))
                time.sleep(0.1)
                room.ask(execute(0))
            assert [room.read_reply(50), room.read_reply(50)] == [CONFIRMED, FINISHED]
            laptop.drain()
            assert room.measure(2002) == 0


def an_abandoned_command_does_not_start_the_battery():
    with station(STEADY_CHARGE, "--select-timeout 1s") as process:
        room = Client()
        room.drain()
        with held_up(process, 1.5):
            room.ask(select(500))
            room.ask(execute(500))
            room.close()
        time.sleep(0.2)
        room = Client()
        assert room.measure(2002) == room.measure(2003) == 0


def a_busy_station_is_metered_exactly_through_hold_ups():
    with station(STEADY_CHARGE, "--meter-period 1s --t1 120s") as process:
        room = Client()
        room.operate(360)
        room.drain()
        room.frozen.clear()
        Client("127.0.0.2").flood()
        for seconds in [3.2] + [0.3] * 40:
            time.sleep(0.01)
            with held_up(process, seconds):
                pass
            room.drain()
            assert room.frozen[-1][3] <= time.time()

        _, first, number, began = room.frozen[1]
        for second, frozen in enumerate(room.frozen[1::2]):
            assert frozen == (4002, first + 100 * second, (number + second) % 32, began + second)


def an_acknowledgment_counts_behind_other_frames():
    with station(STEADY_CHARGE, "--t1 2s --t2 1s --w 32767") as process:
        clients = {reads: Client() for reads in (1, 1000, 4000)}
        assert all(client.read_message() == INITIALIZED for client in clients.values())
        with held_up(process, 2.5):
            for reads, client in clients.items():
                for _ in range(reads):
                    client.ask(read_point(2001))
                client.acknowledge()
        for reads, client in clients.items():
            assert len(client.drain()) == reads


def a_flood_that_acknowledges_nothing_is_closed():
    with station("--t1 2s --t2 1s"):
        began = time.monotonic()
        client = Client()
        assert client.read_message() == INITIALIZED
        client.flood()
        with contextlib.suppress(ConnectionResetError):
            assert client.read_frame() is None
        assert 2 <= time.monotonic() - began < 10


def a_second_station_cannot_take_the_port():
    with station(STEADY_CHARGE):
        second = subprocess.run(COMMAND + STEADY_CHARGE.split(), capture_output=True, timeout=30)
        assert second.returncode == 1 and b"listening" not in second.stdout + second.stderr
        assert Client().measure(2001) == 50


def the_example_prints_what_the_readme_shows():
    project = pathlib.Path(__file__).resolve().parent.parent
    with station("--control-room 127.0.0.1"):
        example = [sys.executable, project / "example.py", os.environ["PORT"]]
        printed = subprocess.check_output(example, text=True, timeout=30)
    assert f"\n\n{textwrap.indent(printed, '    ')}\n" in (project / "README.md").read_text()


for check in [
    many_clients_see_a_discharge,
    events_are_kept_until_the_control_room_acknowledges_them,
    a_laptop_does_not_take_the_alarms,
    numbers_wrap_around,
    the_largest_backlog_arrives_through_the_largest_window,
    only_the_control_room_clears_the_largest_backlog,
    a_slow_reader_gets_further_with_each_connection,
    refused_commands_change_nothing,
    no_freeze_is_made_behind_the_largest_backlog,
    each_second_is_metered_exactly_through_a_stall,
    any_client_may_read_a_point,
    the_most_point_reads_wait_behind_the_largest_backlog,
    a_dead_link_is_closed,
    an_earlier_execute_does_not_undo_a_stop,
    an_abandoned_command_does_not_start_the_battery,
    a_busy_station_is_metered_exactly_through_hold_ups,
    an_acknowledgment_counts_behind_other_frames,
    a_flood_that_acknowledges_nothing_is_closed,
    a_second_station_cannot_take_the_port,
    the_example_prints_what_the_readme_shows,
]:
    began = time.monotonic()
    check()
    print(f"{check.__name__}: {time.monotonic() - began:.1f} s")
