#!/usr/bin/env python3
# Holds down a level's key in the built program, on a rig whose sharing takes a long search. The
# level has to be shown and saved in time, however the program then ends.
import contextlib, fcntl, json, os, pty, random, re, select, signal, struct, subprocess, tempfile, termios, time

WATTS, LEVELS = [300, 500, 575, 650, 750, 1000, 1200], [100, 80, 60, 40]
DOWN, RIGHT = "\x1b[B", "\x1b[C"
ENDINGS = ["none", "close", signal.SIGTERM, signal.SIGHUP]
FADES = [("-", 100, 0, "[off]"), ("+", 0, 100, "[100]")]


def make_plot(lamp_count):
    return {
        "stage": {"title": "Rig", "width": 800, "depth": 600, "face_height": 160, "dimmers": [2400] * 12 + [1200] * 12},
        "areas": [],
        "bars": [{"name": "Front", "center": {"x": 0, "y": 0}, "length": 1000, "height": 550, "runs": "across"}],
        "scenes": ["One", "Two"],
        "lamps": [
            {
                "number": n + 1, "kind": "Profile", "watts": WATTS[n % 7], "angle": 30, "filter": "", "bar": 0,
                "offset": 10 * n - 400, "aim": {"x": 0, "y": 300}, "levels": [LEVELS[n % 4]] * 2,
            }
            for n in range(lamp_count)
        ],
    }


class Show:
    def __init__(self, plot):
        self.folder, self.output = tempfile.mkdtemp(dir="."), b""
        with open(f"{self.folder}/plot.json", "w") as file:
            json.dump(plot, file)
        self.terminal, side = pty.openpty()
        fcntl.ioctl(side, termios.TIOCSWINSZ, struct.pack("HHHH", 24, 80, 0, 0))
        self.child = subprocess.Popen(
            [os.environ["PROGRAM"], self.folder], stdin=side, stdout=side, env={"TERM": "xterm-256color"}
        )
        cleanup.callback(self.child.kill)

    def wait(self, seconds, is_done=lambda: False):
        deadline = time.monotonic() + seconds
        while not is_done() and (left := deadline - time.monotonic()) > 0:
            if select.select([self.terminal], [], [], min(left, 0.02))[0]:
                self.output += os.read(self.terminal, 1 << 16)
        return is_done()

    # Plays the output back, since only the cells that change are sent.
    def screen(self):
        rows, row, column = [[" "] * 80 for _ in range(24)], 0, 0
        for values, command, char in re.findall(r"\x1b\[([^A-Za-z]*)([A-Za-z])|(.)", self.output.decode(errors="ignore")):
            if command == "H":
                row, column = (int(value) - 1 for value in values.split(";"))
            elif command == "K":
                rows[row] = [" "] * 80
            elif char and column < 80:
                rows[row][column], column = char, column + 1
        return "\n".join(map("".join, rows))

    def saved_levels(self):
        with open(f"{self.folder}/plot.json") as file:
            return [lamp["levels"] for lamp in json.load(file)["lamps"]]


# After `start`, types the keys at thirty a second. They should lead to these levels and this cell.
def check(plot, start, keys, levels, cell, ending):
    show, case = Show(plot), f"{len(levels)} lamps, {start.replace(DOWN, '↓')!r}, {keys!r}, ending {ending}"
    assert show.wait(30, lambda: b"quit" in show.output)
    os.write(show.terminal, f"{start}?".encode())
    assert show.wait(30, lambda: b"Help" in show.output)
    os.write(show.terminal, b"?")
    for key in keys:
        show.wait(1 / 30)
        os.write(show.terminal, key.encode())

    if ending == "none":
        is_done = lambda: cell in show.screen() and show.saved_levels() == levels
        assert show.wait(2, is_done), f"not shown and saved within two seconds: {case}"
        show.child.kill()
        return

    show.wait(1)
    if ending == "close":
        os.close(show.terminal)
    else:
        show.child.send_signal(ending)
    show.child.wait(30)
    assert show.saved_levels() == levels, f"a key was lost: {case}"


def lamp_1_is_faded_out(lamp_count, start, ending):
    plot = make_plot(lamp_count)
    levels = [[0, 100]] + [lamp["levels"] for lamp in plot["lamps"][1:]]
    check(plot, start, "-" * 20, levels, "[off]", ending)


# Any lamp is faded up or down in either scene, and may come to match others on the way.
def any_fade(rng, ending):
    plot = make_plot(rng.randint(30, 72))
    lamp, scene, (key, first, last, cell) = rng.randrange(len(plot["lamps"])), rng.randrange(2), rng.choice(FADES)
    faded = plot["lamps"][lamp]["levels"]
    faded[scene], faded[1 - scene] = first, rng.choice([0, *LEVELS])
    levels = [list(other["levels"]) for other in plot["lamps"]]
    levels[lamp][scene] = last
    start = rng.choice(["2", "2h"]) + DOWN * lamp + RIGHT * scene
    check(plot, start, key * rng.randint(20, 25), levels, cell, ending)


with contextlib.ExitStack() as cleanup:
    lamp_1_is_faded_out(48, "2", "none")
    for ending in ENDINGS:
        for start in ["2", "2h"]:
            lamp_1_is_faded_out(72, start, ending)
    for seed in range(8):
        any_fade(random.Random(seed), ENDINGS[seed % len(ENDINGS)])
