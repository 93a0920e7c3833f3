# Reviews

## 2027-01-08, after renumbering (af7acf2)

I ran the built program in a terminal, and tried:
- Renumbering with undo, removals, a held rig and competing pins.
- 160 runs of 250 random keys, drags, forms and resizes. None panicked. Each printed safe dimmers, printed the same page when it was opened again, and undid back to the sample.
- 900 rigs that were built to fit their racks, advice for 120 scenes, a rack of 5,120 dimmers, and odd numbers, names and pastes in the forms.
- Signals, a closed terminal, kills, a second copy, and a folder or plot.json that's removed or cut short.

I read the printed page as text, and didn't see it in a browser.

### Bugs

**1. After a second renumbering, the list can tell the crew to unplug a lamp that's still hung.**
- Input: open the sample. Press `2`, select lamp 7, and press `m`, `h` and `p`. The crew's printout has lamps 6 (L158) and 7 (L119) on dimmer 2. On the plan, remove lamp 1, and press `3` and `r`. Remove the L158 lamp, which is now lamp 4, and press `3`, `r` and `p`.
- Right answer: the L158 lamp is listed under a number that the crew can't take for another lamp. NOTES.md's open question says of the spare number that "No earlier printout has that number", and rule 10 says that following the list from the record gives the dimmer sheet's rig. With one `r` after both removals, it's "6 (removed)".
- What it did: the list says "7 (removed)", from dimmer 2 to none. On the printout that the rig was cabled from, lamp 7 is on dimmer 2, and it's the L119 lamp, which is staying. A crew that goes by that unplugs the wrong lamp. NOTES.md's later wording, "has or just had", allows this number, so its two statements disagree.
- One `r` can also reuse a printed number. Hold the sample, remove lamps 5 and 7, and renumber. The Fresnel, which was lamp 5, is listed as "7 (removed)".

**2. In a held rig of four lamps, taking the advice costs another lamp its dimmer.**
- Input: the rack is `2x2400`. Lamp 1 is 1200 W and lamp 2 is 1800 W, with the same levels, and they're held on dimmers 1 and 2. Copy lamp 1 to make lamp 3, set it to 500 W, and turn it off in one of its scenes but not all. Copy lamp 1 again to make lamp 4, which goes on dimmer 1. The levels screen says "Lamp 3 has no dimmer. It could share lamp 2's". Press `m`.
- Right answer: lamp 3 shares lamp 2's dimmer, which powers all four, or else the advice doesn't offer that. NOTES.md only allows the advice to cost another lamp its dimmer "on a large rig".
- What it did: lamp 3 goes on lamp 1's dimmer, and lamp 4 is left with none. The screen does show that. The sharing follows the three steps, but it isn't what the advice said.

### Gaps, for the owner to decide
README.md or NOTES.md names each of these, and I saw each happen.
- **A lamp can be told that it has no dimmer when all of them would fit.** That happened in 11 of 82 full rigs on `6x1200, 12x2400, 6x600, 2x5000`, the smallest with 66 lamps. It happened in 18 of 75 on `36x2400, 24x1200`, with up to five lamps left out. Nothing says that the search was cut short. It never happened in 743 rigs on racks of up to 24 dimmers.
- **The program doesn't notice if plot.json is removed or cut short while the show is open.** The next change saves it again. But if you only print and quit, it ends with no warning, and the show is gone or won't open, although the program had all of it.
- **Renumbering a held rig can call for replugging.** Hold the sample, pin lamps 2 and 3 to dimmer 1, and hold again. It says "Nothing to replug." After `r`, the other lamp gets dimmer 1, and there are two to replug.
- **1% counts as light.** With the sofa's two lamps at 1% in one scene and off in the rest, the hanging plan has no warning about the sofa.

### What's called proved
In a scratch copy, I made three slips, and every claim was still proved: removing a lamp dropped it from the record, a new lamp took a cabled lamp's number and dropped that entry, and a held rig's sharing was handed the wrong lamp's pin. The committed code has none of them. README.md now says that those parts are only tested.

## 2027-01-08, a second look (a23e928)

The code is the same as above. I ran the built program in a terminal, and tried:
- 456 pieces of advice, in rigs of 4 to 80 lamps that aren't held. Each found its lamp a dimmer, and powered more lamps in all.
- 800 rigs of 8 to 36 lamps, on up to 14 dimmers of two ratings, against an exhaustive search. All had the most lamps on the fewest dimmers.
- Keys that are held down on rigs of 30 to 150 lamps, with signals while the program is busy.
- Up to 18 areas at 80 by 24, 256 colors, drags that leave the plan, and keys and clicks behind a dialog.
- A show inside another, a renamed folder, links and pipes in place of its files, and a plot.json with markup, escapes and a made-up record.

I had no browser either, so nobody has yet seen the printed page in one.

### Bugs
These are numbered on from the two above, which are still open.

**3. Holding down a level's key freezes the screen and the saving, and closing the terminal can then lose the change.**
- Input: the rack is `12x2400, 12x1200`. There are 72 lamps, whose watts go round 300, 500, 575, 650, 750, 1000 and 1200, and whose levels go round 100, 80, 60 and 40, the same in both of two scenes. Press `2`, and hold `-` to take lamp 1 from 100 to off. That's 20 keys in under a second.
- Right answer: the level follows the key. NOTES.md says "A change is saved within about half a second, so a crash can lose that much."
- What it did: it showed 95, and then neither drew nor saved for 12 seconds. In other runs, the 95 was on the screen for 5 to 7 seconds while plot.json still had 100.
- On a similar rig of 60 lamps, I closed the terminal after 3 seconds, or sent SIGTERM or SIGHUP. Each time the program ended 5 seconds later without its last save, and the show kept 95. After the signals it said "stopped: the grace period after a signal ran out". On the 72 lamps it did save in time, with the level at 25 or 35, so this part depends on the machine's speed.
- Even 30 lamps on `12x2400` take 3 seconds for 20 keys. A held rig is as slow as one that isn't.

**4. In a rig of five lamps that isn't held, taking the advice costs an unrelated lamp its dimmer.**
- Input: the rack is `1x2400, 1x1200`, and there's one scene. Lamps 1 to 5 are 500 W at 100%, 500 W at 50%, 650 W at 30%, 750 W at 50%, and 1200 W at 100%. Lamps 1 and 5 are on dimmer 1, and lamp 4 is on dimmer 2. On the levels screen, lamp 2's advice is "It could share lamp 1's". Press `m`.
- Right answer: lamp 2 joins dimmer 1, and lamp 4 stays on dimmer 2. NOTES.md only allows the advice to cost another lamp its dimmer "on a large rig". It also lets the program choose who goes without, so the owner may prefer to change that sentence.
- What it did: lamp 2 joins dimmer 1, but dimmer 2 goes to lamp 3, and lamp 4 has none. That swap gains nothing. The screen does show it. Unlike bug 2, this needs no hold, and it happened for 4 of 231 pieces of advice in rigs of 4 to 7 lamps.

**5. After the folder is renamed, `p` names the wrong paperwork.**
- Input: open the sample as `hamlet`, and rename that folder to `draft`. Start another show as `hamlet`, remove three of its lamps, and print it. Press `p` in the first show.
- Right answer: it names draft/paperwork.html, which is the file that it wrote. NOTES.md says "Saves follow the folder if it's renamed."
- What it did: it says "Open hamlet/paperwork.html in a browser to print the three sheets." That's the other show's, with other dimmers.

**6. At 80 by 24, the sidebar drops the selected lamp's pin, and then its dimmer, as areas are added.**
- Input: open the sample, and add four areas, to make seven. Press `l` and `h`, and pin lamp 1 to dimmer 3.
- Right answer: "Pinned to dimmer 3". README.md says that the sidebar shows the pin, and recommends this size.
- What it did: the lamp's details end in "…" before the pin, while the key to the marks still gets a row. The line with the dimmer, or "No dimmer!", goes too at nine areas if the rig is held, and at ten if it isn't. The levels screen still has both.

### Gaps, for the owner to decide
README.md or NOTES.md names each of these, and I saw each happen.
- **`H` drops the record and the pins with no question or message, and undo ends with the program.** It's also what `h` types with Caps Lock on. The only signs are that the "Held" row goes and that lamps may move. After `q`, nothing in plot.json says how the rig is cabled.
- **A plot.json that's replaced while the show is open is overwritten with no warning.** I put another version in its place, as restoring a backup would, and the next edit saved over it.
- **The paperwork doesn't warn of a scene that lights an area from just one side.** Turn the sample's lamp 4 off in Midnight. The plan gives the desk 100% and 0% in that scene, and the hanging plan has no warning about it.
- **With 256 colors, pools are nearly all gray.** A lone Primary Red, Dark Blue or Primary Green pool at 100% is the same dark gray. At 30% or less, each is just one step of gray above the unlit stage.
