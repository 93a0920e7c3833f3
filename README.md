# lightplot

Plans the lighting for a small stage, in a terminal. Draw the stage and its bars, hang lamps and drag their aiming points, and see the pools that they throw on faces and on the floor. It marks the acting areas that lack light from one side, shares the lamps out among your dimmers, and prints a hanging plan, a color filter list and a dimmer sheet.

    stet build
    tmp/main tmp/demo --sample    # a small show, with a dark door and one dimmer too few
    tmp/main hamlet               # an empty stage, or the show that's in that folder

A show is a folder. Its plot.json is saved as you work, and `p` writes paperwork.html beside it, to print from a browser. The plan looks best at 80 by 24 or more, in a terminal with 24-bit color.

## Using it
Each screen lists its keys, and `?` explains the plan's marks. `u` undoes, and `q` quits.

1. `s` sets the stage's size, the height of a face, and the dimmers, as in `6x2400, 4x1200`.
2. `b` then `n` adds a bar, and `a` then `n` an acting area. Move them with the arrows or the mouse, or press Enter to type exact values.
3. `l` then `n` hangs a lamp. `,` and `.` slide it along its bar. The arrows or the mouse drag its aiming point, and `t` aims it at the faces in an area.
4. `2` opens the levels for each scene. Lamps whose levels match are put on shared dimmers for you. If a lamp is left without one, select it there to see which levels would let it share.
5. Back on the plan (`1`), `[` and `]` show each scene's light. `3`, `4` and `5` show the sheets.

## What's proved
- No dimmer carries more watts than its rating, and lamps share a dimmer only if their levels match in every scene. That holds for the plot as it is after every change.
- A lamp that's used goes without a dimmer only if no dimmer could take it as well as what it already has.
- If an area is called lit from a side, then at every centimeter of it, the cone of a lamp on that side reaches a face at the chosen height. In a scene, that lamp is above 0% and has a dimmer. If one such lamp covers a whole area, the area is never said to lack light from that side.
- Every lamp hangs within the length of a bar that exists, and has its own number and a level in every scene. A file is checked for the same when it's opened.

## What's only tested
- That the sharing powers as many lamps as possible, on the fewest dimmers. It matches an exhaustive search on rigs of up to seven lamps and three dimmers. On a large rig the search is cut short, and may miss the best way.
- The geometry that those proofs start from: where a lamp and an area lie, which places its aim and angle put inside its cone (compared with trigonometry), and how far round it has to be to count for a side.
- The screens, the percentages for partly lit areas, the advice, undo, and what the sheets say.
- Saving, through signals, power cuts, a full disk, a damaged file and a second copy of the program.
