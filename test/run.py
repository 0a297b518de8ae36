#!/usr/bin/env python3
"""Drives the built program, $PROGRAM, on a pseudo-terminal, with a large folder of proposals."""
import fcntl
import os
import pty
import random
import select
import shutil
import signal
import struct
import subprocess
import termios
import time

CLIENTS, PROPOSALS, PARAGRAPHS = 50, 10, 100  # About 25 MB, in proposals of about 20 pages.
CTRL_A, CTRL_E, CTRL_O, CTRL_Q = "\x01", "\x05", "\x0f", "\x11"
CTRL_K, CTRL_N, CTRL_V, CTRL_X, CTRL_Y, CTRL_Z = "\x0b", "\x0e", "\x16", "\x18", "\x19", "\x1a"
CTRL_L, CTRL_T = "\x0c", "\x14"
RIGHT, CTRL_END = "\x1b[C", "\x1b[1;5F"


def write_proposals():
    rng = random.Random(1)
    words = ["".join(rng.choices("aeioubcdlmnrst", k=6)) for _ in range(500)]
    for client in range(CLIENTS):
        os.makedirs(f"past/Client {client:02}")
        for proposal in range(PROPOSALS):
            paragraphs = [
                f"We {' '.join(rng.choices(words, k=65))}. We charge £{client + 1},500 in Leeds{'x' * client}."
                for _ in range(PARAGRAPHS)
            ]
            with open(f"past/Client {client:02}/{proposal}.txt", "w", encoding="utf-8") as file:
                file.write("\n\n".join(paragraphs))


def write_with_names(folder, clients):
    """Divides 500 proposals among the clients. Each has 300 names, made of words that all clients use."""
    rng = random.Random(2)
    words = ["".join(rng.choices("aeioubcdlmnrst", k=6)) for _ in range(500)]
    for number in range(500):
        os.makedirs(f"{folder}/Client {number % clients:02}", exist_ok=True)
        paragraphs = []
        for _ in range(PARAGRAPHS):
            names = [" ".join(rng.choices(words, k=3)).title() for _ in range(3)]
            paragraphs.append(f"We {' '.join(rng.choices(words, k=60))} at {', '.join(names)}.")
        with open(f"{folder}/Client {number % clients:02}/{number}.txt", "w", encoding="utf-8") as file:
            file.write("\n\n".join(paragraphs))


class Editor:
    def __init__(self, *arguments):
        self.keyboard, terminal = pty.openpty()
        fcntl.ioctl(terminal, termios.TIOCSWINSZ, struct.pack("4H", 30, 120, 0, 0))
        command = [os.environ["PROGRAM"], *arguments]
        settings = {**os.environ, "TERM": "xterm-256color", "NO_COLOR": ""}
        self.process = subprocess.Popen(command, stdin=terminal, stdout=terminal, env=settings)
        os.close(terminal)

    def press(self, step, keys, expected):
        """Types the keys, and then signals a resize to redraw, until the output has the expected text."""
        start, output = time.monotonic(), b""
        os.write(self.keyboard, keys.encode())
        while expected.encode() not in output:
            if time.monotonic() - start > 60:
                self.process.kill()
                raise AssertionError(f"{step}: no {expected!r} in {output[-2000:]!r}")
            if select.select([self.keyboard], [], [], 0.05)[0]:
                output += os.read(self.keyboard, 1 << 16)
            elif output:
                self.process.send_signal(signal.SIGWINCH)
        elapsed = time.monotonic() - start
        print(f"{elapsed:6.2f} s  {step}")
        return elapsed

    def quit(self):
        os.write(self.keyboard, CTRL_Q.encode())
        try:
            while os.read(self.keyboard, 1 << 16):
                pass
        except OSError:
            pass  # On Linux, this is how a read says that the program has closed the terminal.
        assert self.process.wait() == 0


write_proposals()
editor = Editor("past", "work", "--client", "Harbor")
editor.press("start", "", "Proposal for Harbor")
editor.press("borrow a whole proposal", f"{CTRL_O}\r{CTRL_A}\r", "200 leftovers")
editor.press("type 100 characters", "\t" + " and so on" * 9 + " until now", "until now")
editor.quit()

editor = Editor("past", "work")
editor.press("start again", "", "200 leftovers")
editor.press("review", f"{CTRL_E}arYork\r" + "ar\r" * (PARAGRAPHS - 1), "Nothing is lit")
editor.press("export", "\r", "Exported as proposal.txt")
editor.quit()

with open("past/Client 00/0.txt", encoding="utf-8") as past, open("work/proposal.txt", encoding="utf-8") as new:
    assert new.read() == past.read().replace("Leeds", "York") + " and so on" * 9 + " until now"

# A draft of 20 pages, with 300 places of one term.
with open("past/Client 00/0.txt", encoding="utf-8") as past:
    text = past.read().replace("in Leeds", "in Leeds, LEEDS or Leeds")
with open("past/Client 00/0.txt", "w", encoding="utf-8") as past:
    past.write(text)

editor = Editor("past", "everywhere", "--client", "Harbor")
editor.press("start", "", "Proposal for Harbor")
editor.press("borrow a whole proposal", f"{CTRL_O}\r{CTRL_A}\r", "400 leftovers")
assert editor.press("replace 300 places", f"{CTRL_L}\rNewcastle\r", "Replaced 300 of 300") < 1
editor.press("close the list", "\x1b", "F1")
assert editor.press("undo them", CTRL_Z, "400 leftovers") < 1
assert editor.press("redo them", CTRL_Y, "100 leftovers") < 1
editor.press("replace 100 figures", f"{CTRL_E}e" + "\x1b[B\t" * 99 + "£9\r", "Replaced 100 of 100")
editor.press("export", "\r", "Exported as proposal.txt")
editor.quit()

with open("everywhere/proposal.txt", encoding="utf-8") as new:
    assert new.read() == text.replace("Leeds", "Newcastle").replace("LEEDS", "NEWCASTLE").replace("£1,500", "£9")

# A draft of 20 pages, with 300 places of a word that a second client has too, so that it isn't lit.
text = text.replace("We charge", "A lorry, a lorry and a lorry. We charge")
for name, contents in [("Client 00/0.txt", text), ("Client 01/lorry.txt", "a lorry and we")]:
    with open(f"past/{name}", "w", encoding="utf-8") as past:
        past.write(contents)

editor = Editor("past", "watching", "--client", "Harbor")
editor.press("start", "", "Proposal for Harbor")
editor.press("borrow a whole proposal", f"{CTRL_O}\r{CTRL_A}\r", "400 leftovers")
assert editor.press("watch a word", f"\t lorry{CTRL_T}", "Watching lorry: 300 lit") < 1
editor.press("type 100 characters", " and so on" * 9 + " until now", "until now")
editor.quit()

editor = Editor("past", "watching")
editor.press("start again", "", "700 leftovers")
editor.press("replace 300 watched places", f"{CTRL_L}\rvan\r", "Replaced 300 of 300")
editor.quit()

# A real disk can give a removed folder's number to the next one, which the simulated one may not.
for client in ["Acme", "Birch"]:
    os.makedirs(f"small/{client}")
    with open(f"small/{client}/bid.txt", "w", encoding="utf-8") as past:
        past.write("We plan routes.")

for put_aside in [lambda: os.rename("moved", "nova"), lambda: shutil.rmtree("moved")]:
    first = Editor("small", "moved", "--client", "Nova")
    first.press("start", "", "saved")
    put_aside()
    second = Editor("small", "moved", "--client", "Nova")
    second.press("start another draft in its place", "", "saved")
    second.quit()
    first.press("refuse to save", "mine", "another window's")
    shutil.rmtree("moved")
    os.rename("nova", "moved") if os.path.exists("nova") else os.mkdir("moved")
    first.quit()
    with open("moved/draft.json", encoding="utf-8") as saved:
        assert '"typed":"mine"' in saved.read()
    shutil.rmtree("moved")


# Each is a run of keys that change the draft, and leave as many leftovers as there were.
EDITS = {
    "type": " and so on" * 10,
    "type and erase": "word\x7f\x7f\x7f\x7f" * 12,
    "undo and redo": (CTRL_Z + CTRL_Y) * 50,
    "cut a leftover and paste it": (CTRL_N + CTRL_X + CTRL_V) * 50,
    "approve and undo": (CTRL_N + CTRL_K + CTRL_Z) * 50,
    "type in a leftover": (CTRL_N + RIGHT + "s") * 100,
}


def time_edits(clients):
    """Borrows a whole proposal, and returns the best of three times for each kind of edit."""
    write_with_names(f"past{clients}", clients)
    editor = Editor(f"past{clients}", f"work{clients}", "--client", "Harbor")
    editor.press(f"start with {clients} clients", "", "Proposal for Harbor")
    editor.press("borrow a whole proposal", f"{CTRL_O}\r{CTRL_A}\r\t", "300 leftovers")
    times = {}
    for number, (edit, keys) in enumerate(list(EDITS.items()) * 3):
        mark = f"done{number:02}"
        times.setdefault(edit, []).append(editor.press(edit, f"{keys}{CTRL_END} {mark}", mark))
    editor.quit()
    return {edit: min(each) for edit, each in times.items()}


many, few = time_edits(50), time_edits(5)
slower = [edit for edit in EDITS if few[edit] > 2.5 * many[edit]]
assert not slower, f"slower with 5 clients than with 50: {slower}"
