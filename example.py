#!/usr/bin/env python3
"""Interrogates the station on this machine, and has it discharge at 100 kW.

Usage: example.py [PORT]
"""
import socket
import struct
import sys

STARTDT = bytes([0x07, 0, 0, 0])
INTERROGATION = bytes([100, 1, 6, 0, 1, 0, 0, 0, 0, 20])
SETPOINT = bytes([50, 1, 6, 0, 1, 0]) + struct.pack("<Hxf", 3001, 100)
SELECT, EXECUTE = SETPOINT + b"\x80", SETPOINT + b"\x00"

COMMANDS = {50: "setpoint", 100: "interrogation"}
CAUSES = {3: "event", 7: "confirmed", 10: "finished", 20: "report", 0x47: "refused"}
# The layout of a point's address and value, by type. The quality and the time tag are skipped.
LAYOUTS = {1: "<HxB", 13: "<Hxfx", 30: "<HxB7x", 36: "<Hxf8x"}


def describe(message):
    type_id, cause = message[0], CAUSES.get(message[2], f"cause {message[2]}")
    if type_id in LAYOUTS:
        points = struct.iter_unpack(LAYOUTS[type_id], message[6:])
        return " ".join([cause] + [f"{address}={value:g}" for address, value in points])
    if type_id in COMMANDS:
        return f"{COMMANDS[type_id]} {cause}"
    return "end of initialization" if type_id == 70 else f"type {type_id}"


class Client:
    def __init__(self, port):
        self.socket = socket.create_connection(("127.0.0.1", port), timeout=1)
        self.sent = self.received = 0

    def ask(self, name, message):
        self.exchange(name, struct.pack("<HH", 2 * self.sent, 2 * self.received) + message)
        self.sent += 1

    def exchange(self, name, body):
        """Sends a frame, and prints the messages that come until the station is quiet."""
        print(">", name)
        self.socket.sendall(bytes([0x68, len(body)]) + body)
        data = b""
        try:
            while more := self.socket.recv(4096):
                data += more
        except socket.timeout:
            pass
        while data:
            frame, data = data[2 : 2 + data[1]], data[2 + data[1] :]
            if message := frame[4:]:
                self.received += 1
                print("<", describe(message))


client = Client(int(sys.argv[1]) if sys.argv[1:] else 2404)
client.exchange("STARTDT", STARTDT)
client.ask("general interrogation", INTERROGATION)
client.ask("select 100 kW", SELECT)
client.ask("execute 100 kW", EXECUTE)
