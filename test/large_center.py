#!/usr/bin/env python3
"""Runs the built program, $PROGRAM, on years of records, and prints how long each step takes.

Pass a number of paintings to try another size.
"""
import fcntl
import json
import os
import pty
import re
import select
import struct
import subprocess
import sys
import termios
import time

PAINTINGS = int(sys.argv[1]) if len(sys.argv) > 1 else 1000
ARTISTS = 200
KINDS = ["certificate", "wall_label", "listing"]
STAMP = {"by": "the artist", "on": "2027-01-07"}
BACK, UP, DOWN, END = "\x1b[27u", "\x1b[A", "\x1b[B", "\x1b[F"
SENTENCE = "The women walked from Uluṟu to the rockhole, and sat down there to sing all night. "


def make_register():
    """Each painting has a story of 180 words and two documents. One in ten mentions Maisie.

    One in twenty is Painter 0's. Every certificate has a buyer.
    """
    artists = [{"name": f"Painter {n}"} for n in range(ARTISTS)]
    decisions = [{"kind": kind, "is_yes": True, "stamp": STAMP} for kind in KINDS]
    paintings, issues = [], []
    for n in range(PAINTINGS):
        story = [f"{part} of {n}. {SENTENCE * 4}" for part in range(3)]
        if n % 10 == 0:
            story.append("Maisie showed me.")
        artist = 0 if n % 20 == 0 else n % ARTISTS
        details = {"catalog_number": f"C-{n}", "title": "Rockhole"}
        passages = [{"words": words, "decisions": decisions} for words in story]
        paintings.append({"artist": artist, "details": details, "story": passages})
        for kind in KINDS[:2]:
            wording = {"kind": kind, "artist": artists[artist], "details": details, "story": story}
            if kind == "certificate":
                wording["buyer"] = f"Collector {n}"
            issues.append({"painting": n, "wording": wording, "destination": "", "on": STAMP["on"]})

    names = [f"{chr(ord('A') + n % 26)}xname{n}" for n in range(300)]
    withdrawals = [{"name": name, "full_name": name, "stamp": STAMP} for name in names]
    return {"artists": artists, "paintings": paintings, "issues": issues, "withdrawals": withdrawals}


def letters(output):
    """Leaves out escape sequences, and spaces, since the program may move the cursor past those."""
    return re.sub(rb"\x1b\[[0-9;?]*[A-Za-z]| ", b"", output)


def press(step, keys, expected):
    """Types the keys, and then Ctrl-L so that the whole screen is sent, and waits for the text."""
    started, output = time.monotonic(), b""
    if keys:
        os.write(keyboard, keys.encode() + b"\x0c")
    while letters(expected.encode()) not in letters(output):
        assert select.select([keyboard], [], [], 120)[0], f"{step}: it didn't show {expected}"
        output += os.read(keyboard, 65536)
    print(f"{step}: {time.monotonic() - started:.2f} s")
    return letters(output)


def start():
    keyboard, terminal = pty.openpty()
    fcntl.ioctl(terminal, termios.TIOCSWINSZ, struct.pack("4H", 24, 80, 0, 0))
    program = subprocess.Popen([os.environ["PROGRAM"], "center"], stdin=terminal, stdout=terminal)
    os.close(terminal)
    return keyboard, program


def stop():
    os.write(keyboard, b"q")
    try:
        while os.read(keyboard, 65536):
            pass
    except OSError:
        pass  # On Linux, this is how a read says that the program has closed the terminal.
    assert program.wait() == 0


os.mkdir("center")
with open("center/register.json", "w") as file:
    json.dump(make_register(), file)

keyboard, program = start()
try:
    press("start, and write every file", "", "quit")
    assert len(os.listdir("center/documents")) == 2 * PAINTINGS

    hers = len(range(0, PAINTINGS, 20))
    press("list an artist's words", "2s", "The words of Painter 0")
    press("move down 30 of them", DOWN * 30, "2 of 180.")
    press("find some", "/showed\r", "Found 1")
    press("read them", "\r", "C-20 Certificate: yes")
    press("scroll 30 times", DOWN * 29 + END, f"C-{20 * (hers - 1)} Certificate: yes")
    press("see what closing reaches", "x12", f"{2 * hers:,} current documents would")
    press("close them", "\rJune\r", f"{2 * hers:,} issued documents need")
    assert len(os.listdir("center/documents")) == 2 * (PAINTINGS - hers)
    press("see what reopening frees", "l\r", f"back on {hers:,} paintings")
    press("reopen them", "rJune\r", "Closures for Painter 0")
    assert len(os.listdir("center/documents")) == 2 * PAINTINGS

    press("add a painting", BACK * 3 + "\rNew\r\r\r\r\r", "No story yet")
    press("list the stories to reuse", "u", "Reuse which")
    press("reuse one", "\r", "Added 4 passages")
    press("give the same answers", "yJune\rp", "4 included")
    press("choose the passage that's on all of them", "e" + END, "add passage")
    press("ask about it", "\rJune\r", f"Same words in {hers:,} other paintings")
    press("move between its questions 30 times", (DOWN + UP) * 15 + "w", "Who is deciding?")
    press("carry on", "June\r", "Deciding: June")
    press("back", BACK * 2, "Paintings")

    press("find", f"/C-{PAINTINGS - 1}\r", "Found 1")
    press("open", "\r\rJune\r", "Deciding: June")
    press("record a no", "n", "1 issued document needs")
    press("leave", "yy", "add passage")
    press("back", BACK, "Paintings")

    wrong = 1 + 2 * len(range(0, PAINTINGS, 10))
    press("withdraw a name", "4wMaisie\rJune\r", f"{wrong:,} issued documents need")
    press("list the documents", "3", f"To replace: {wrong}")
    assert len(os.listdir("center/documents")) == 2 * PAINTINGS - wrong
    stop()

    keyboard, program = start()
    press("start again, and read every file", "", f"{wrong:,} issued documents need")
    assert len(os.listdir("center/documents")) == 2 * PAINTINGS - wrong
    assert not os.path.exists("center/unrecorded")
    stop()

    with open("center/register.json", "w") as file:
        json.dump(make_register(), file)
    keyboard, program = start()
    press("start from a backup, and remove every file", "", "On hold")
    assert not os.listdir("center/documents")
    press("end the hold, and write every file", "cJune\r3", "by June")
    assert len(os.listdir("center/documents")) == 2 * PAINTINGS

    press("select a certificate", "a" + DOWN, f"Buyer: Collector {PAINTINGS - 1}")
    press("start its replacement", "\rw", "Write: Certificate")
    press("give it a buyer with a withdrawn name", "\r and Axname0\r", "Held for review")
    press("review and write it", "\rJune\r", "by June.")
    with open(f"center/documents/{2 * PAINTINGS + 1:04}-certificate.html", encoding="utf-8") as file:
        assert f">Collector {PAINTINGS - 1} and Axname0<" in file.read()
    stop()

    files = len(os.listdir("center/documents"))
    os.rename("center/register.json", "right.json")
    keyboard, program = start()
    press("start with no register, and set every file aside", "", f"{files:,} documents aren't")
    stop()

    os.rename("right.json", "center/register.json")
    keyboard, program = start()
    assert b"aren't" not in press("put it back, and read every one of them", "", "quit")
    assert b"aren't" not in press("make a change beside them", "2nAda\r\r/Ada\r", "Found 1")
    assert len(os.listdir("center/unrecorded")) == files
    stop()
finally:
    program.kill()
