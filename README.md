# lightplot

lightplot is a terminal program for planning the lighting of a small stage. You draw the stage and its overhead bars, hang lamps and drag their aiming points, and see the pools that they throw on faces and on the floor. It marks the acting areas that lack light from one side, and shares the lamps out among your dimmers. It then prints a hanging plan, a color filter list and a dimmer sheet for the crew.

## From the sample to the paperwork
Build the program, and open the sample in a new folder. The plan looks best at 80 by 24 or more, in a terminal with 24-bit color.

    stet build
    tmp/main tmp/demo --sample

1. You see the stage from above, with seven lamps on two bars. The top row says "No dimmer for 1 lamp". The sidebar shows that the door lacks light from the right:

       Faces lit from   left right
       Door             100%   10%
       Sofa             100%  100%
       Desk             100%  100%

2. Press `2` to open the levels, and press the down arrow six times to select lamp 7. Under the table, it says:

       Lamp 7 has no dimmer. It could share lamp 6's, at 90% in Sunset, 0% in Midnight.

3. Press `m` to give lamp 7 those levels, and `5` to open the dimmer sheet. Every lamp now has a dimmer:

       Dimmer  Rating  Load    Lamps
       1       2400 W  650 W   5
       2       2400 W  2000 W  6, 7
       3       1200 W  1150 W  1, 2
       4       1200 W  1150 W  3, 4

4. Press `p` to write the paperwork. The last row says:

       Open tmp/demo/paperwork.html in a browser to print the three sheets.

5. Press `q` to quit, and print that file from a browser. Its hanging plan still warns about the door.

A show is a folder, and its plot.json is saved as you work. The same command opens the show as you left it, so remove tmp/demo to go through these steps again.

## Planning your own show
`tmp/main hamlet` opens the show in the folder hamlet, or an empty stage if there's none. Each screen lists its keys, and `?` explains the plan's marks. `u` undoes a change, and `U` redoes it.

1. Press `s` to set the stage's size, the height of a face, and the dimmers, as in `6x2400, 4x1200`.
2. Press `b` and then `n` to add a bar, or `a` and then `n` to add an acting area. Move them with the arrows or the mouse, or press Enter to type exact values.
3. Press `l` and then `n` to hang a lamp. `,` and `.` slide it along its bar. The arrows or the mouse drag its aiming point, and `t` aims it at the faces in an area.
4. Press `2` to set the levels for each scene. Lamps whose levels match are put on shared dimmers for you. If a lamp is left without one, select it there to see which levels would let it share. `m` sets them, and says if that costs another lamp its dimmer.
5. Back on the plan (`1`), `[` and `]` show each scene's light. `3`, `4` and `5` show the sheets, and `p` writes them for printing.
6. On the hanging plan (`3`), `r` renumbers the lamps 1, 2, 3 and so on, in the order that it lists them: bar by bar, from the left or front end. Lamps may then get other dimmers, so print again.

### Once the rig is cabled
Press `h`, on any screen, to hold the rig. That records where each lamp is plugged. Lamps then stay on their dimmers as far as the rules allow, by the three steps in NOTES.md. Every screen ends with a row that says "Held", or "Held, 2 to replug".

- The dimmer sheet's first table lists what to replug, with the power off. It starts with any cabled lamps that you've removed, which have no numbers, as in "PAR L158, Middle, 3.75 left (removed)". Everything else shows the rig as it will be afterward. Press `h` again when the crew has done it.
- To choose a lamp's dimmer, press Enter on the plan and fill in "Pinned to dimmer". The sidebar shows the pin, and so does the levels screen's Pin column. The dimmer sheet warns if that dimmer can't take the lamp.
- `m` on the levels screen puts a lamp on the dimmer that the advice offered, and pins it there if it would otherwise go elsewhere.
- If you renumber, each lamp takes its recorded dimmer and its pin along. Where lamps compete for a dimmer, the new numbers decide, so look at the list again.
- `H` releases the rig. It drops the record and the pins, and shares the lamps out afresh. The dimmer sheet says if that would power more of them.

## Limits
- Lamps hang overhead and are aimed at the floor. Booms at or below head height aren't provided for.
- From about 40 lamps up, the search for the best sharing is cut short. It can then miss the best way, as it has with 40 lamps in two groups. A miss is likely on a rack of many more than 48 dimmers of two ratings, or 24 of three, and has been seen on 26 dimmers of four.
- A level follows its key, even one that's held down, on rigs of up to about 300 lamps and 96 dimmers. Beyond that it gets slower. With 200 scenes, a fade from full to off ends a second late on 500 lamps, and nine seconds late on 1,000 lamps and 200 dimmers.
- A change of which lamps' levels match, of their watts or number, or of the rack needs a new search. From about 40 lamps up, each takes 0.1 to 0.4 s, so a quick run of such keys falls behind. So does a fade in a show of one scene, by about a second if it passes through the levels of three other groups of lamps. Keys that are still waiting are lost if the program is stopped.
- After an open show's folder is renamed, `p` writes in the right folder but names the old one.
- At 80 by 24, the sidebar can drop a lamp's pin from seven areas up, and then its dimmer. The levels screen has both.
- `H` asks nothing and says nothing, and can only be undone until the program ends.
- A sound plot that's put in place while the show is open is replaced by the next change.
- If a staying lamp has a removed one's kind, filter and place, only the row's dimmer tells them apart. There's no warning.

## What's proved
`stet prove` shows that these hold for every input. The proofs are about calls that finish, so they don't rule out a panic.

**Dimmers**
- No dimmer carries more watts than its rating, and lamps share a dimmer only if their levels match in every scene. That holds for the plot as it is after every change.
- A lamp that's on in some scene goes without a dimmer only if no dimmer could add it to the lamps that it already has. Another way of sharing might still power it.
- The sharing depends only on the rack, on the lamps' watts and levels in the order of their numbers and, while held, on the record and the pins. It doesn't depend on the edits that led there, so aiming and moving never change it, and a search that's reused is never out of date.

**Holding**
- Holding never changes any lamp's dimmer or pin, and leaves nothing to replug.
- While held, a used lamp leaves its recorded dimmer only for its own pin, or because that dimmer is gone or can't take it along with the lamps that it now has.
- The record only ever has lamps that are hung. A new or copied lamp has no pin and no recorded dimmer.
- The list of what to replug is the dimmer sheet's first table. It starts with one row for each removed lamp that the plot keeps, which gives its saved name and takes it off its dimmer. Each other row gives a hung lamp's number, and takes it from its recorded dimmer to the one that it now has. Every hung lamp whose dimmer differs from the record has a row.

**Renumbering**
- Renumbering a plot never loses or doubles a lamp, and changes nothing about one but its number. Its pin and its recorded dimmer go with it. The stage, the bars, the areas and the scenes stay as they were.
- The new numbers count from 1 with no gaps, bar by bar and along each bar. Lamps at the same place keep their order.
- Renumbering again straight away gives the same plot.
- A held rig stays held, and each removed lamp that's still cabled keeps its name and its dimmer.

**Light**
- If an area is called lit from a side, or 100%, then at every centimeter of it, rim included, the cone of a lamp on that side reaches a face at the chosen height. That lamp has a dimmer, and in a scene it's above 0%. An area is measured in 100 tiles, and the same holds of each tile that's counted in a partly lit one.
- If one such lamp covers a whole area, with its edges rounded outward to the centimeter, the area is never said to lack light from that side.
- Each cone starts where its lamp hangs, and points at its aim.
- The color that's chosen for an area is green just when it's lit from both sides. The beams that are picked for a scene's picture are just those of the lamps that are on.

**What's in the sheets' cells**
- The dimmer sheet has a row for each dimmer. The lamps in that row include all of the dimmer's, are within its rating, and have matching levels.
- The dimmer sheet has as many warnings as there are lamps with no dimmer, plus those about pins. A pin calls for a warning just when its lamp is used and isn't on that dimmer.
- For each lamp that has a dimmer, the dimmer sheet has its levels under that dimmer's number, however many dimmers there are.
- The hanging plan has each lamp in its own bar's table, with its number, its dimmer's number, and which way it is from the middle.
- Unless one of the hanging plan's warnings names an area, some one scene lights all of it from both sides.

**The plot and its file**
- Every lamp hangs within the length of a bar that exists, and has its own number and a level in every scene. Hanging a lamp changes no other, removing a bar moves no lamp, and adding or removing a scene keeps the other levels.
- The stage's form never accepts a face height above 3 m.
- No file is saved until the folder has been locked, and its plot has been read or found missing. A read that fails in any other way is never taken for a new show. Files are only written by Stet's `save`, which replaces them whole, and only in the one folder that was opened.
- After the screen closes, the program saves or prints something, or else has read a sound plot from the file.

## What's checked as it runs
- A plot.json is checked against the plot's rules when it's opened, and refused if it breaks one.
- Each dimmer that the search proposes is checked against both rules for sharing, by proved code, before the lamp is plugged in.

## What's only tested
`stet test --scripts` tries these on examples and on made-up shows. None of them is proved.

**Dimmers**
- A show that isn't held powers as many lamps as possible, on the fewest dimmers. The search matches an exhaustive one on rigs of up to seven lamps and three dimmers. It powers as many lamps as an exhaustive one on sixteen rigs of some 40 to 80 lamps.
- Taking the advice finds a lamp a dimmer, and in a held rig it's the one that was offered. The screen names each lamp that lost its own.

**Holding**
- The three steps decide which lamps move, and where to. They look up each lamp's own pin, and meet it whenever that can be done. They match a plain version that tries every set of lamps, on shows of some 20 lamps.
- Hanging, removing and editing lamps leave the other lamps' record alone. Removing a cabled lamp puts it on the list, under the right name, and new lamps then skip its number.
- The list is in the right order, and no hung lamp has two rows. A crew that follows the printed list from the record ends up with the printed dimmer sheet's rig, even if the lamps were renumbered in between.
- The line about releasing the rig has the right count.

**Renumbering**
- The new numbers follow the hanging plan's rows.
- The key `r` renumbers, shows its message and is one step for undo, and the same lamp stays selected.

**Light**
- Which places are inside a cone, and how far round a lamp has to be to count for a side, agree with trigonometry.
- So do the plan's pools, cell by cell at the height in the caption, and the areas' percentages. The plan's colors and other marks are tested on examples.

**Paperwork**
- The dimmer sheet writes out the right numbers and watts, and has every warning about a pin. The hanging plan's other columns and the color filter list are right.
- The warnings have the right words and order, and a well-lit area gets none.
- The printed page is read back as a crew would read it. It gives the rig that was drawn, safe loads, and each lamp's levels and filter. No test opens it in a browser.
- The drawing, the hanging plan, the plan's sidebar and the levels screen give the same dimmers as the dimmer sheet.
- The drawing's labels stay clear of its sides, the lamps and each other, by an estimate of their size. Each is true of the lamp or aim that it's nearest, and the page says if one is left off.

**The screen**
- At 80 to 129 columns, and with long names, each value in the sheets is under its own heading.
- On a crowded plan, every number is true, and a click on it picks up that lamp or aim.
- Around a form or the help, on every screen, each number is whole or gone, and all other text is as it was.
- The keys, the mouse, the forms and undo do what they say. The stage's form accepts any face height up to 3 m.
- On rigs of 30 to 72 lamps with two scenes, a key that's held down on a level is shown and saved in time, however the program then ends.

**Saving**
- It's the open show that's saved or printed, and it's saved in time. The lock is kept, and a sound plot that's found at the end is left alone.
- Saving is tried with signals, kills, power cuts, a full or failing disk, Ctrl-Z and other copies of the program. It's also tried with a file that's damaged, deleted or replaced, and a folder that's renamed or deleted.
- A saved show reads back the same. Older saves open too, such as one with faces above 3 m, or one from before removed lamps had names.
