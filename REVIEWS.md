# Reviews

## 2027-01-08, after renumbering (af7acf2)

I ran the built program in a terminal, and tried:
- Renumbering with undo, removals, a held rig and competing pins.
- 160 runs of 250 random keys, drags, forms and resizes. None panicked. Each printed safe dimmers, printed the same page when it was opened again, and undid back to the sample.
- 900 rigs that were built to fit their racks, advice for 120 scenes, a rack of 5,120 dimmers, and odd numbers, names and pastes in the forms.
- Signals, a closed terminal, kills, a second copy, and a folder or plot.json that's removed or cut short.

I read the printed page as text, and didn't see it in a browser.

### Bugs

**1. After a second renumbering, the list can tell the crew to unplug a lamp that's still hung.**
- Input: open the sample. Press `2`, select lamp 7, and press `m`, `h` and `p`. The crew's printout has lamps 6 (L158) and 7 (L119) on dimmer 2. On the plan, remove lamp 1, and press `3` and `r`. Remove the L158 lamp, which is now lamp 4, and press `3`, `r` and `p`.
- Right answer: the L158 lamp is listed under a number that the crew can't take for another lamp. NOTES.md's open question says of the spare number that "No earlier printout has that number", and rule 10 says that following the list from the record gives the dimmer sheet's rig. With one `r` after both removals, it's "6 (removed)".
- What it did: the list says "7 (removed)", from dimmer 2 to none. On the printout that the rig was cabled from, lamp 7 is on dimmer 2, and it's the L119 lamp, which is staying. A crew that goes by that unplugs the wrong lamp. NOTES.md's later wording, "has or just had", allows this number, so its two statements disagree.
- One `r` can also reuse a printed number. Hold the sample, remove lamps 5 and 7, and renumber. The Fresnel, which was lamp 5, is listed as "7 (removed)".

**2. In a held rig of four lamps, taking the advice costs another lamp its dimmer.**
- Input: the rack is `2x2400`. Lamp 1 is 1200 W and lamp 2 is 1800 W, with the same levels, and they're held on dimmers 1 and 2. Copy lamp 1 to make lamp 3, set it to 500 W, and turn it off in one of its scenes but not all. Copy lamp 1 again to make lamp 4, which goes on dimmer 1. The levels screen says "Lamp 3 has no dimmer. It could share lamp 2's". Press `m`.
- Right answer: lamp 3 shares lamp 2's dimmer, which powers all four, or else the advice doesn't offer that. NOTES.md only allows the advice to cost another lamp its dimmer "on a large rig".
- What it did: lamp 3 goes on lamp 1's dimmer, and lamp 4 is left with none. The screen does show that. The sharing follows the three steps, but it isn't what the advice said.

### Gaps, for the owner to decide
README.md or NOTES.md names each of these, and I saw each happen.
- **A lamp can be told that it has no dimmer when all of them would fit.** That happened in 11 of 82 full rigs on `6x1200, 12x2400, 6x600, 2x5000`, the smallest with 66 lamps. It happened in 18 of 75 on `36x2400, 24x1200`, with up to five lamps left out. Nothing says that the search was cut short. It never happened in 743 rigs on racks of up to 24 dimmers.
- **The program doesn't notice if plot.json is removed or cut short while the show is open.** The next change saves it again. But if you only print and quit, it ends with no warning, and the show is gone or won't open, although the program had all of it.
- **Renumbering a held rig can call for replugging.** Hold the sample, pin lamps 2 and 3 to dimmer 1, and hold again. It says "Nothing to replug." After `r`, the other lamp gets dimmer 1, and there are two to replug.
- **1% counts as light.** With the sofa's two lamps at 1% in one scene and off in the rest, the hanging plan has no warning about the sofa.

### What's called proved
In a scratch copy, I made three slips, and every claim was still proved: removing a lamp dropped it from the record, a new lamp took a cabled lamp's number and dropped that entry, and a held rig's sharing was handed the wrong lamp's pin. The committed code has none of them. README.md now says that those parts are only tested.
