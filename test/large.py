#!/usr/bin/env python3
# Opens a plot far larger than a community theater's in the built program, changes a level and
# prints. It then checks the printed dimmer sheet and drawing against the saved plot. It does the
# same after holding the rig and changing much of it, and follows the list of what to replug. Then
# it does so again after renumbering.
import json, os, random, re, sys, time
from terminal import Terminal, fill

LAMPS, DIMMERS, GROUPS = map(int, sys.argv[1:] or (500, 96, 60))
SCENES = 200


def make_plot():
    rng = random.Random(1)
    place = lambda: {"x": rng.randint(-1000, 1000), "y": rng.randint(0, 1500)}
    groups = [[rng.choice([0, 50, 100]) for _ in range(SCENES)] for _ in range(GROUPS)]
    ratings = [rng.choice([1200, 2400, 3000]) for _ in range(DIMMERS)]
    return {
        "stage": {"title": "Large", "width": 2000, "depth": 1500, "face_height": 160, "dimmers": ratings},
        "areas": [{"name": f"A{n}", "center": place(), "width": 300, "depth": 300} for n in range(30)],
        "bars": [
            {"name": f"B{n}", "center": {"x": 0, "y": 150 * n - 300}, "length": 2000, "height": 700, "runs": "across"}
            for n in range(10)
        ],
        "scenes": [f"S{n}" for n in range(SCENES)],
        "lamps": [
            {
                "number": n + 1, "kind": "Profile", "watts": rng.choice([500, 575, 650, 1000]), "angle": 26,
                "filter": "L103", "bar": n % 10, "offset": n * 2000 // LAMPS - 1000, "aim": place(),
                "levels": rng.choice(groups),
            }
            for n in range(LAMPS)
        ],
    }


def edit_and_print(*steps):
    start = time.time()
    terminal = Terminal("show", columns=160, rows=50, patience=60)
    print(f"opening took {time.time() - start:.2f} s")
    for keys, expected in [*steps, ("p", "paperwork.html")]:
        start = time.time()
        terminal.press(keys, expected)
        print(f"{keys!r} took {time.time() - start:.2f} s")
    terminal.quit_after("")


# Returns the dimmer sheet's dimmer for each lamp that has one.
def check_paperwork():
    plot = json.load(open("show/plot.json"))
    paper = open("show/paperwork.html", encoding="utf-8").read()
    lamps = {lamp["number"]: lamp for lamp in plot["lamps"]}
    assert lamps[1]["levels"][0] == 33

    faders = {}
    for table in re.findall(r"level, in percent</caption>(.*?)</table>", paper, re.S):
        rows = [re.findall(r"<t[hd]>(.*?)<", row)[1:] for row in re.findall(r"<tr>(.*?)</tr>", table)]
        faders.update((dimmer, list(map(int, levels))) for dimmer, *levels in zip(*rows))
    labels = dict(re.findall(r'"bold">(\d+)</text>\s*<text[^>]*>D(\d+)<', paper))
    assert labels, "some lamps have room for their dimmers on the drawing"
    is_crowded = "are left off" in paper

    listed = [int(number) for number in re.findall(r"Lamp (\d+) has no dimmer", paper)]
    rig = {}
    for dimmer, rating, load, names in re.findall(r"<td>(\d+)</td><td>(\d+) W</td><td>(\d+) W</td><td>([\d, ]+)<", paper):
        numbers = [int(number) for number in names.split(", ")]
        assert int(rating) == plot["stage"]["dimmers"][int(dimmer) - 1]
        assert sum(lamps[number]["watts"] for number in numbers) == int(load) <= int(rating)
        assert all(lamps[number]["levels"] == lamps[numbers[0]]["levels"] for number in numbers)
        assert faders.pop(dimmer) == lamps[numbers[0]]["levels"]
        drawn = [number for number in numbers if not is_crowded or str(number) in labels]
        assert all(labels.pop(str(number)) == dimmer for number in drawn)
        listed += numbers
        rig.update(dict.fromkeys(numbers, dimmer))
    assert not faders and not labels, "nothing is given for a dimmer that the sheet doesn't list"
    assert sorted(listed) == sorted(lamps), "each lamp is on one dimmer, or is named as having none"
    return rig


# `removed` is the list's name for the one lamp that's been removed, which the record has as None.
def follow_list(record, removed):
    rig, paper = dict(record), open("show/paperwork.html", encoding="utf-8").read()
    [table] = re.findall(r"To replug, with the power off</caption>(.*?)</table>", paper, re.S)
    for name, start, end in re.findall(r"<tr><td>([^<]*)</td><td>(\w+)</td><td>(\w+)<", table):
        number = None if name == removed else int(name)
        assert rig.pop(number, "none") == start
        if end != "none":
            rig[number] = end
    return rig


os.mkdir("show")
with open("show/plot.json", "w") as file:
    json.dump(make_plot(), file)

edit_and_print(
    ("f", "Pools on the floor"),
    ("c", "Pale Gold"),
    ("2", "rename"),
    ("\r" + fill("level", "level", 33) + "\r", "33]"),
    ("3", "scroll"),
    ("5", "Dimmer sheet"),
)
record = check_paperwork()

# Lamp 2 is about to be removed.
record[None] = record.pop(2)
removed = f"Profile L103, B1, {(1000 - 2000 // LAMPS) / 100:.2f} left (removed)"

edit_and_print(
    ("h", "Held"),
    ("\tx\r" + fill("lamp", "pin", 1), "Pinned to dimmer"),
    ("\r2", "rename"),
    ("s" + fill("stage", "dimmers", f"{DIMMERS // 2}x1200, {DIMMERS // 2}x3000") + "\r5", "Dimmer sheet"),
)
assert follow_list(record, removed) == check_paperwork()

hung = sorted(json.load(open("show/plot.json"))["lamps"], key=lambda lamp: (lamp["bar"], lamp["offset"]))
numbers = {None: None} | {lamp["number"]: at + 1 for at, lamp in enumerate(hung)}
edit_and_print(("3", "renumber"), ("r", "Renumbered"), ("r", "Nothing"), ("5", "Dimmer sheet"))
assert json.load(open("show/plot.json"))["lamps"] == [lamp | {"number": numbers[lamp["number"]]} for lamp in hung]
assert follow_list({numbers[lamp]: dimmer for lamp, dimmer in record.items()}, removed) == check_paperwork()
