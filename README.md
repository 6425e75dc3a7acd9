# Battery site telecontrol station

An IEC 60870-5-104 server for a simulated grid battery.
