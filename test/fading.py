#!/usr/bin/env python3
# Holds down a level's key in the built program, on a rig whose sharing takes a long search. The
# level has to be shown and saved in time, however the program then ends.
import json, random, signal, tempfile
from terminal import DOWN, RIGHT, Terminal

WATTS, LEVELS = [300, 500, 575, 650, 750, 1000, 1200], [100, 80, 60, 40]
ENDINGS = ["none", "close", signal.SIGTERM, signal.SIGHUP]
FADES = [("-", 100, 0, "[off]"), ("+", 0, 100, "[100]")]


def make_plot(lamp_count):
    return {
        "stage": {"title": "Rig", "width": 800, "depth": 600, "face_height": 160, "dimmers": [2400] * 12 + [1200] * 12},
        "areas": [],
        "bars": [{"name": "Front", "center": {"x": 0, "y": 0}, "length": 1000, "height": 550, "runs": "across"}],
        "scenes": ["One", "Two"],
        "lamps": [
            {
                "number": n + 1, "kind": "Profile", "watts": WATTS[n % 7], "angle": 30, "filter": "", "bar": 0,
                "offset": 10 * n - 400, "aim": {"x": 0, "y": 300}, "levels": [LEVELS[n % 4]] * 2,
            }
            for n in range(lamp_count)
        ],
    }


def saved_levels(folder):
    with open(f"{folder}/plot.json") as file:
        return [lamp["levels"] for lamp in json.load(file)["lamps"]]


# After `start`, types the keys at thirty a second. They should lead to these levels and this cell.
def check(plot, start, keys, levels, cell, ending):
    case = f"{len(levels)} lamps, {start.replace(DOWN, '↓')!r}, {keys!r}, ending {ending}"
    folder = tempfile.mkdtemp(dir=".")
    with open(f"{folder}/plot.json", "w") as file:
        json.dump(plot, file)
    terminal = Terminal(folder)
    terminal.press(f"{start}?", "Help")
    terminal.type("?")
    for key in keys:
        terminal.wait(1 / 30)
        terminal.type(key)

    if ending == "none":
        is_done = lambda: cell in terminal.screen() and saved_levels(folder) == levels
        assert terminal.wait(2, is_done), f"not shown and saved within two seconds: {case}"
        terminal.child.kill()
        return

    terminal.wait(1)
    if ending == "close":
        terminal.close()
    else:
        terminal.child.send_signal(ending)
    terminal.wait_for_exit()
    assert saved_levels(folder) == levels, f"a key was lost: {case}"


def lamp_1_is_faded_out(lamp_count, start, ending):
    plot = make_plot(lamp_count)
    levels = [[0, 100]] + [lamp["levels"] for lamp in plot["lamps"][1:]]
    check(plot, start, "-" * 20, levels, "[off]", ending)


# Any lamp is faded up or down in either scene, and may come to match others on the way.
def any_fade(rng, ending):
    plot = make_plot(rng.randint(30, 72))
    lamp, scene, (key, first, last, cell) = rng.randrange(len(plot["lamps"])), rng.randrange(2), rng.choice(FADES)
    faded = plot["lamps"][lamp]["levels"]
    faded[scene], faded[1 - scene] = first, rng.choice([0, *LEVELS])
    levels = [list(other["levels"]) for other in plot["lamps"]]
    levels[lamp][scene] = last
    start = rng.choice(["2", "2h"]) + DOWN * lamp + RIGHT * scene
    check(plot, start, key * rng.randint(20, 25), levels, cell, ending)


lamp_1_is_faded_out(48, "2", "none")
for ending in ENDINGS:
    for start in ["2", "2h"]:
        lamp_1_is_faded_out(72, start, ending)
for seed in range(8):
    any_fade(random.Random(seed), ENDINGS[seed % len(ENDINGS)])
