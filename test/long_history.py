#!/usr/bin/env python3
"""Gives the built program a year of readings, plans a trip, and checks what it shows, saves
and prints."""
import fcntl
import json
import os
import pty
import re
import select
import struct
import subprocess
import sys
import termios
import time
from pathlib import Path

sample = Path(__file__).resolve().parent.parent / "sample" / "readings.py"
readings = subprocess.run([sys.executable, sample, "365"], check=True, capture_output=True).stdout
Path("scales.csv").write_bytes(readings + f"{int(time.time())},\x1b]0;Rogue\x07,900\n".encode())
before = Path("scales.csv").read_bytes()

keyboard, terminal = pty.openpty()
fcntl.ioctl(terminal, termios.TIOCSWINSZ, struct.pack("4H", 24, 80, 0, 0))
command = [os.environ["PROGRAM"], "scales.csv", "--choices", "choices.json"]
program = subprocess.Popen(command, stdin=terminal, stdout=terminal)
os.close(terminal)
output = b""


def wait_for(text):
    global output
    deadline = time.monotonic() + 60
    while text not in output:
        assert time.monotonic() < deadline, f"it didn't show {text}, but {output[-3000:]}"
        if select.select([keyboard], [], [], 1)[0]:
            output += os.read(keyboard, 65536)


try:
    wait_for(b"Cucumber")
    os.write(keyboard, b"r4d\r")
    wait_for(b"even then")
    os.write(keyboard, b"r90d\rh")
    wait_for(b"can come")
    os.write(keyboard, b"q")
    try:
        while os.read(keyboard, 65536):
            pass
    except OSError:
        pass  # On Linux, this is how a read says that the program has closed the terminal.
    assert program.wait(10) == 0
finally:
    program.kill()

assert b"\x1b]0;Rogue" not in output, "a pot's name reached the terminal as a command"
assert "back" in json.loads(Path("choices.json").read_text())
assert Path("scales.csv").read_bytes() == before

saved = Path("choices.json").read_bytes()
sheet = subprocess.run(
    [command[0], "--plan", *command[1:]], stdin=subprocess.DEVNULL, capture_output=True, check=True
)
assert sheet.stderr == b"" and b"\x1b" not in sheet.stdout and b"\x07" not in sheet.stdout
assert b"Rogue" in sheet.stdout and sheet.stdout.count(b" 18:00\n  ") >= 89, sheet.stdout
assert Path("choices.json").read_bytes() == saved

piped = subprocess.run(
    [command[0], "/dev/stdin", *command[2:], "--plan"], input=readings, capture_output=True
)
assert (piped.returncode, piped.stdout) == (1, b"") and b"pipe" in piped.stderr, piped.stdout

for measure in (10, 237, 5000):
    Path("choices.json").write_text(json.dumps({**json.loads(saved), "measure": measure}))
    sheet = subprocess.run([*command, "--plan"], capture_output=True, check=True, text=True).stdout
    assert f"Measure: {measure:,} ml" in sheet, sheet
    visits = sheet.partition("\nNow\n")[2].partition("\n\n")[2].replace(",", "")
    amounts = re.findall(r"(\d+) ml \((\d+) measures?\)", visits)
    assert len(amounts) == visits.count(" ml") and bool(amounts) == (measure < 5000), sheet
    assert all(int(amount) == measure * int(count) > 0 for amount, count in amounts), sheet
