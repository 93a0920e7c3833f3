# lightplot

Plans the lighting for a small stage, in a terminal. Draw the stage and its bars, hang lamps and drag their aiming points, and see the pools that they throw on faces and on the floor. It marks the acting areas that lack light from one side, shares the lamps out among your dimmers, and prints a hanging plan, a color filter list and a dimmer sheet.

    stet build
    tmp/main tmp/demo --sample    # a small show, with a dark door and one dimmer too few
    tmp/main hamlet               # an empty stage, or the show that's in that folder

A show is a folder. Its plot.json is saved as you work, and `p` writes paperwork.html beside it, to print from a browser. The plan looks best at 80 by 24 or more, in a terminal with 24-bit color.

Lamps hang overhead and are aimed at the floor. Booms at or below head height aren't provided for.

## Using it
Each screen lists its keys, and `?` explains the plan's marks. `u` undoes, and `q` quits.

1. `s` sets the stage's size, the height of a face, and the dimmers, as in `6x2400, 4x1200`.
2. `b` then `n` adds a bar, and `a` then `n` an acting area. Move them with the arrows or the mouse, or press Enter to type exact values.
3. `l` then `n` hangs a lamp. `,` and `.` slide it along its bar. The arrows or the mouse drag its aiming point, and `t` aims it at the faces in an area.
4. `2` opens the levels for each scene. Lamps whose levels match are put on shared dimmers for you. If a lamp is left without one, select it there to see which levels would let it share. `m` sets them, and says if that costs another lamp its dimmer.
5. Back on the plan (`1`), `[` and `]` show each scene's light. `3`, `4` and `5` show the sheets.
6. On the hanging plan (`3`), `r` renumbers the lamps 1, 2, 3 and so on, in the order that it lists them: bar by bar, from the left or front end. Lamps may then get other dimmers, so print again.

### Once the rig is cabled
`h`, on any screen, holds the rig: it records where each lamp is plugged. Lamps then stay on their dimmers as far as the rules allow, and the screen's last row says "Held", or "Held, 2 to replug".

- The dimmer sheet's first table is what to replug, with the power off. It starts with any cabled lamps that you've removed, which have no numbers, as in "PAR L158, Middle, 3.75 left (removed)". Everything else shows the rig as it will be afterward. Press `h` again when the crew has done it.
- To choose a lamp's dimmer, press Enter on the plan and fill in "Pinned to dimmer". The sidebar shows the pin, and so does the levels screen's Pin column. The dimmer sheet warns if that dimmer can't take the lamp.
- `m` on the levels screen puts a lamp on the dimmer that the advice offered, and pins it there if it would otherwise go elsewhere.
- If you renumber, each lamp takes its recorded dimmer and its pin along. Where lamps compete for a dimmer, the new numbers decide, so look at the list again.
- `H` releases the rig. It drops the record and the pins, and shares the lamps out afresh. The dimmer sheet says if that would power more of them.

NOTES.md has the three steps by which a held rig is shared out.

### On a large rig
A level follows its key, even one that's held down, on rigs of up to about 300 lamps and 96 dimmers. Beyond that it gets slower: with 200 scenes, a fade from full to off ends a second late on 500 lamps, and nine seconds late on 1,000 lamps and 200 dimmers.

A change of which lamps' levels match, of their watts or number, or of the rack needs a new search for the best sharing. From about 40 lamps up, each takes 0.1 to 0.4 s, so a quick run of such keys falls behind. So does a fade in a show of one scene, by about a second if it passes through the levels of three other groups of lamps. Keys that are still waiting are lost if the program is stopped.

### Other limits
- After an open show's folder is renamed, `p` writes in the right folder but names the old one.
- At 80 by 24, the sidebar can drop a lamp's pin from seven areas up, and then its dimmer. The levels screen has both.
- `H` asks nothing and says nothing, and can only be undone until the program ends.
- A sound plot that's put in place while the show is open is replaced by the next change.
- If a staying lamp has a removed one's kind, filter and place, only the row's dimmer tells them apart. There's no warning.

## What's proved, and where each proof stops
The proofs are about calls that finish. They don't rule out a panic.

**Dimmers**
- No dimmer carries more watts than its rating, and lamps share a dimmer only if their levels match in every scene. That holds for the plot as it is after every change.
- A lamp that's on in some scene goes without a dimmer only if no dimmer could add it to the lamps that it already has. Another way of sharing might still power it.
- The sharing depends only on the rack, on the lamps' watts and levels in the order of their numbers and, while held, on the record and the pins. It doesn't depend on the edits that led there, so aiming and moving never change it, and a search that's reused is never out of date.

**Holding**
- Holding never changes any lamp's dimmer or pin, and leaves nothing to replug.
- While held, a used lamp leaves its recorded dimmer only for its own pin, or because that dimmer is gone or can't take it along with the lamps that it now has. Which lamps move, and where to, is only tested. So is looking up each lamp's pin, and meeting it whenever that can be done.
- The list of what to replug is the dimmer sheet's first table. It starts with one row for each removed lamp that the plot keeps, which gives its saved name and takes it off its dimmer. Each other row gives a hung lamp's number, and takes it from its recorded dimmer to the one that it now has. Every hung lamp whose dimmer differs from the record has a row. The order within each part, and that no hung lamp has two rows, are only tested.
- A new or copied lamp has no pin and no recorded dimmer.
- That hanging, removing and editing lamps leave the other lamps' record alone is only tested. So is that removing a cabled lamp puts it on the list, under the right name, and that new lamps then skip its number.

**Renumbering**
- Renumbering a plot never loses or doubles a lamp, and changes nothing about one but its number. Its pin and its recorded dimmer go with it. The stage, the bars, the areas and the scenes stay as they were.
- The new numbers count from 1 with no gaps, bar by bar and along each bar. Lamps at the same place keep their order. That this is the order of the hanging plan's rows is only tested.
- Renumbering again straight away gives the same plot.
- While held, each removed lamp that's still cabled keeps its name and its dimmer.
- The key `r`, its message, its step for undo and that the same lamp stays selected are only tested.

**Light**
- If an area is called lit from a side, or 100%, then at every centimeter of it, rim included, the cone of a lamp on that side reaches a face at the chosen height. That lamp has a dimmer, and in a scene it's above 0%. An area is measured in 100 tiles, and the same holds of each tile that's counted in a partly lit one.
- If one such lamp covers a whole area, with its edges rounded outward to the centimeter, the area is never said to lack light from that side.
- Each cone starts where its lamp hangs, and points at its aim. Which places are inside it, and how far round a lamp has to be to count for a side, are only tested, against trigonometry.
- The color that's chosen for an area is green just when it's lit from both sides. The beams that are picked for a scene's picture are just those of the lamps that are on. Putting either on the screen is only tested.

**Paperwork**
- The dimmer sheet has a row for each dimmer. The lamps in that row include all of the dimmer's, are within its rating, and have matching levels. Writing out their numbers and watts is only tested.
- The dimmer sheet has as many warnings as there are lamps with no dimmer, plus those about pins. A pin calls for a warning just when its lamp is used and isn't on that dimmer. That those all reach the sheet, and what each warning says, are only tested.
- For each lamp that has a dimmer, the dimmer sheet has its levels under that dimmer's number, however many dimmers there are.
- The hanging plan has each lamp in its own bar's table, with its number, its dimmer's number, and which way it is from the middle.
- Unless one of the hanging plan's warnings names an area, some one scene lights all of it from both sides. The warnings' order and wording are only tested, and so is that a well-lit area gets none.
- These proofs stop at the sheets' cells. Laying those out, on the screen and on paper, is only tested. So are the hanging plan's other columns, its drawing and the color filter list.

**The plot and its file**
- Every lamp hangs within the length of a bar that exists, and has its own number and a level in every scene. Hanging a lamp changes no other, removing a bar moves no lamp, and adding or removing a scene keeps the other levels.
- The stage's form never accepts a face height above 3 m. That it accepts the rest, and that a show saved with a greater one opens, are only tested.
- No file is saved until the folder has been locked, and its plot has been read or found missing. A read that fails in any other way is never taken for a new show. Files are only written by Stet's `save`, which replaces them whole, and only in the one folder that was opened. What's saved, when it's saved, and that the lock is kept are only tested.
- After the screen closes, the program saves or prints something, or else has read a sound plot from the file. That it's the open show that's saved or printed, and that a sound plot is then left alone, are only tested.

## What's checked as it runs
- A plot.json is checked against the plot's rules when it's opened, and refused if it breaks one.
- The search for a good sharing isn't proved. Each dimmer that it proposes is checked against both rules, by proved code, before the lamp is plugged in.

## What else is only tested
- That a show that isn't held powers as many lamps as possible, on the fewest dimmers. It matches an exhaustive search on rigs of up to seven lamps and three dimmers. It powers as many as an exhaustive search does on sixteen rigs of some 40 to 80 lamps. At that size the search is cut short, and can still miss the best way, as it has with 40 lamps in two groups. A miss is likely on a rack of many more than 48 dimmers of two ratings, or 24 of three, and has been seen on 26 dimmers of four.
- A held rig's three steps, which match a plain version that tries every set of lamps, on made-up shows of some 20 lamps. A crew follows the printed list from the record, and has to end up with the printed dimmer sheet's rig, even if the lamps were renumbered in between. The line about releasing is tested on examples.
- The printed page. For made-up shows, it's read back as a crew would read it, and has to give the rig that was drawn, safe loads, each lamp's levels and its filter. The drawing, the hanging plan, the plan's sidebar and the levels screen have to give the same dimmers as the dimmer sheet. The drawing's labels are checked against its sides, the lamps and each other, by an estimate of their size. Each has to be true of the lamp or aim that it's nearest, and the page has to say if one is left off. No test opens the page in a browser.
- The sheets on the screen. For made-up shows with long names, at 80 to 129 columns, each value is read back from under its heading.
- The plan. For made-up shows, its pools are compared cell by cell with trigonometry at the height in the caption, and so are the areas' percentages. On crowded ones, every number is read back and clicked on. Its colors and other marks are tested on examples.
- The screen around a form or the help. On every screen, for made-up shows, each number has to be whole or gone, and all other text as it was.
- That a key that's held down on a level is shown and saved in time, on rigs of 30 to 72 lamps with two scenes, however the program then ends.
- The keys, the mouse, the forms and undo, and taking the advice: that it finds a lamp a dimmer, that in a held rig it's the one that was offered, and that the screen names each lamp that lost its own.
- Saving, through signals, kills, power cuts, a full or failing disk, a file that's damaged, deleted or replaced, a renamed or deleted folder, Ctrl-Z and other copies of the program, and that a saved show reads back the same.
