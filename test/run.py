#!/usr/bin/env python3
"""Drives the built program, $PROGRAM, on a pseudo-terminal, with a large folder of proposals."""
import fcntl
import os
import pty
import random
import select
import struct
import subprocess
import termios
import time

CLIENTS, PROPOSALS, PARAGRAPHS = 50, 10, 100  # About 25 MB, in proposals of about 20 pages.
CTRL_A, CTRL_E, CTRL_O, CTRL_Q = "\x01", "\x05", "\x0f", "\x11"


def write_proposals():
    rng = random.Random(1)
    words = ["".join(rng.choices("aeioubcdlmnrst", k=6)) for _ in range(500)]
    for client in range(CLIENTS):
        os.makedirs(f"past/Client {client:02}")
        for proposal in range(PROPOSALS):
            paragraphs = [
                f"We {' '.join(rng.choices(words, k=65))}. We charge £{client + 1},500 in Leeds{'x' * client}."
                for _ in range(PARAGRAPHS)
            ]
            with open(f"past/Client {client:02}/{proposal}.txt", "w", encoding="utf-8") as file:
                file.write("\n\n".join(paragraphs))


def write_with_names(folder, clients):
    """Divides 500 proposals among the clients. Each has 300 names, made of words that all clients use."""
    rng = random.Random(2)
    words = ["".join(rng.choices("aeioubcdlmnrst", k=6)) for _ in range(500)]
    for number in range(500):
        os.makedirs(f"{folder}/Client {number % clients:02}", exist_ok=True)
        paragraphs = []
        for _ in range(PARAGRAPHS):
            names = [" ".join(rng.choices(words, k=3)).title() for _ in range(3)]
            paragraphs.append(f"We {' '.join(rng.choices(words, k=60))} at {', '.join(names)}.")
        with open(f"{folder}/Client {number % clients:02}/{number}.txt", "w", encoding="utf-8") as file:
            file.write("\n\n".join(paragraphs))


class Editor:
    def __init__(self, *arguments):
        self.keyboard, terminal = pty.openpty()
        fcntl.ioctl(terminal, termios.TIOCSWINSZ, struct.pack("4H", 30, 120, 0, 0))
        command = [os.environ["PROGRAM"], *arguments]
        settings = {**os.environ, "TERM": "xterm-256color", "NO_COLOR": ""}
        self.process = subprocess.Popen(command, stdin=terminal, stdout=terminal, env=settings)
        os.close(terminal)

    def press(self, step, keys, expected):
        """Types the keys, and then Ctrl-L to redraw, until the output has the expected text."""
        start, output = time.monotonic(), b""
        os.write(self.keyboard, keys.encode())
        while expected.encode() not in output:
            if time.monotonic() - start > 60:
                self.process.kill()
                raise AssertionError(f"{step}: no {expected!r} in {output[-2000:]!r}")
            if select.select([self.keyboard], [], [], 0.05)[0]:
                output += os.read(self.keyboard, 1 << 16)
            elif output:
                os.write(self.keyboard, b"\x0c")
        elapsed = time.monotonic() - start
        print(f"{elapsed:6.2f} s  {step}")
        return elapsed

    def quit(self):
        os.write(self.keyboard, CTRL_Q.encode())
        try:
            while os.read(self.keyboard, 1 << 16):
                pass
        except OSError:
            pass  # On Linux, this is how a read says that the program has closed the terminal.
        assert self.process.wait() == 0


write_proposals()
editor = Editor("past", "work", "--client", "Harbor")
editor.press("start", "", "Proposal for Harbor")
editor.press("borrow a whole proposal", f"{CTRL_O}\r{CTRL_A}\r", "200 leftovers")
editor.press("type 100 characters", "\t" + " and so on" * 9 + " until now", "until now")
editor.quit()

editor = Editor("past", "work")
editor.press("start again", "", "200 leftovers")
editor.press("review", f"{CTRL_E}arYork\r" + "ar\r" * (PARAGRAPHS - 1), "Nothing is lit")
editor.press("export", "\r", "Exported as proposal.txt")
editor.quit()

with open("past/Client 00/0.txt", encoding="utf-8") as past, open("work/proposal.txt", encoding="utf-8") as new:
    assert new.read() == past.read().replace("Leeds", "York") + " and so on" * 9 + " until now"


def time_typing(clients):
    """Returns the best of three times for 100 keys, after borrowing a whole proposal."""
    write_with_names(f"past{clients}", clients)
    editor = Editor(f"past{clients}", f"work{clients}", "--client", "Harbor")
    editor.press(f"start with {clients} clients", "", "Proposal for Harbor")
    editor.press("borrow a whole proposal", f"{CTRL_O}\r{CTRL_A}\r\t", "300 leftovers")
    best = min(editor.press("type 100 keys", " and so on" * 9 + f" until {n}00", f"until {n}00") for n in range(3))
    editor.quit()
    return best


many, few = time_typing(50), time_typing(5)
assert few < 3 * many, f"typing took {few:.2f} s with 5 clients, and {many:.2f} s with 50"
