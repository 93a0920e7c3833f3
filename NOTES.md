# Notes

## Open questions about the spec
- Should the list warn if a lamp that's staying has the same kind, filter and place as a removed one? That happens if one is hung or moved into the other's place, or if the removed one was moved first. For now it doesn't, and the crew has only the row's dimmer to tell them apart.

## Rules that must always hold
1. No dimmer carries more watts than its rating.
2. Lamps share a dimmer only if their levels match in every scene.
3. An area counts as lit only where a beam reaches an actor's face at the chosen height.
4. No lamp that I use goes missing: it's on one dimmer, or I'm told that it has none, and then no dimmer could have taken it.
5. Every lamp hangs on a bar that exists, within its length, and has a level in every scene.
6. My saved plot is never lost to a crash, a second copy of the program or a file that can't be read.
7. Every saved show opens, with each lamp on the same dimmer as before.
8. If the hanging plan has no warning about an area, some one scene lights all of it from both sides.
9. Every lamp number or level that I can read is the true one for the place where it's shown.
10. A crew that starts from the record and follows the list ends up with exactly the dimmer sheet's rig.
11. Holding never changes any lamp's dimmer, and leaves nothing to replug.
12. While held, a used lamp leaves its recorded dimmer only for its own pin, or because that dimmer is gone or can't take it along with the lamps that it now has.
13. Renumbering never loses or doubles a lamp, and never changes where one hangs, its aim or its levels.
14. Renumbering again straight away changes nothing.
15. However I renumber, a crew that follows the list never takes a removed lamp for one that's staying.
16. When the program ends, my show is saved or is printed on the terminal, unless someone put another sound plot in its place.

## Other rules that a user would notice
- Distances are meters, to the centimeter, and at most 1,000. Left and right are the audience's. The stage and the areas are rectangles, and a bar runs across the stage or up it.
- A face's height is at most 3 m, and the stage's form refuses more. A show that was saved with a greater height opens with it, and that form can't be kept until the height is mended.
- Lamps hang overhead and are aimed at the floor. Booms at or below head height aren't provided for.
- The actor is taken to face the audience, and each area needs light from both the left and the right. A lamp counts for a side if it's at least 1 m to that side for every 4 m that it's in front of the face or above it, and at most 1 m behind for every 2 m to the side. So flat front light, top light and back light count for neither side.
- A beam is a cone with a hard edge. Nothing casts a shadow, and any level above 0% counts as light. A faint pool is drawn brighter than it is, so that it can be seen.
- An area is measured in 100 tiles, and a tile counts only if one beam covers all of it. So two pools that overlap by less than a tile can be reported as leaving a gap. An area that's an odd number of centimeters across is measured half a centimeter past each edge.
- "All lamps on" draws every lamp's pool, so that it can be aimed, but only a lamp that has a dimmer counts toward an area's light.
- The hanging plan has at most one warning for each area, in the areas' order. An area that's short under "All lamps on" gets its percentages. One that's fully lit there, but in no single scene, gets "No scene lights Sofa fully from both sides." There are no other warnings by scene, so an area may be dark in all scenes but one.
- In a show that isn't held, the program chooses the dimmers, and who goes without. It powers as many lamps as it can find room for, within the search's limits in README.md, and names the rest. It never bends a rule to fit one in, and doesn't know which lamps matter most.
- In a show that isn't held, changing a lamp's watts or levels, the number of lamps or the rack, or renumbering, may move other lamps to other dimmers, so print again afterward. Aiming and moving never do.
- `h` records each lamp's present dimmer, and keeps any pins. `H` drops the record and all pins. Each is one step for undo, if it changes anything. The record and the pins are saved.
- While held, the sharing follows from the plot, the record and the pins alone, in three steps. A dimmer can take lamps if rules 1 and 2 still hold.
  1. Pinned lamps go on their dimmers, in rising number. One whose dimmer can't take it, or is gone, is treated as unpinned for now, and the dimmer sheet warns of it.
  2. Each dimmer keeps as many as it can take of its recorded lamps that aren't yet placed. Between equally many, it keeps the set with the lowest number, then the next lowest, and so on.
  3. Each remaining lamp, in rising number, joins the lowest-numbered dimmer in use that can take it, or else the lowest-rated empty one that can, the lowest-numbered among equals. Otherwise it goes without.
- While held, the dimmer sheet's first table lists the removed lamps, and then every lamp whose dimmer differs from the record, in rising number, or the sheet says "Nothing to replug." It also says if releasing would power more lamps. Everything else shows the rig as it will be after the replugging.
- While held, every screen ends with a row of its own that says "Held", or "Held, 2 to replug".
- A recorded lamp that's removed is listed with no number, as "PAR L158, Middle, 3.75 left (removed)". That's its kind, its filter if it has one, its bar and its "From middle", as they were when it was removed. One that an earlier version of the program removed is "Unknown lamp (removed)". These rows go by rising dimmer, and then alphabetically, whatever their capitals.
- New lamps skip a removed lamp's number until `h`, `H` or a renumbering that gives it to another lamp. A lamp that had no dimmer at `h` isn't cabled, so it isn't in the record: removing it lists nothing, and frees its number.
- A lamp can only be pinned while the rig is held, and a new or copied lamp has no pin and isn't in the record. A pinned lamp that's off in every scene keeps its pin, and gets no dimmer and no warning about the pin.
- The record and the pins know a dimmer by its number, whatever is then typed for the rack. A pin outlasts its dimmer, and that lamp's form can't be kept until the pin is changed or cleared.
- Lamps are only renumbered by `r` on the hanging plan. They become 1, 2, 3 and so on in that sheet's order, and those at the same place on a bar keep their order. It's one step for undo, if any number changes. The same lamp stays selected, also when that step is undone or redone.
- Renumbering a held rig leaves it held, and each lamp takes its recorded dimmer and its pin to its new number. The three steps then go by the new numbers, so where lamps compete for a dimmer, another may get it, and the list says so.
- The levels screen shows five rows of advice, and the dimmer sheet has all of it.
- While held, `m` puts the lamp on the dimmer that the lamp named in the advice is on just then. If it would otherwise go elsewhere, `m` also pins it there, in place of any pin that it had. That's one step for undo. The three steps still place the others, so even the named lamp may move.
- Held or not, and on a rig of any size, `m` may cost other lamps their dimmers. The screen then says "Lamp 4 lost its dimmer." or, in rising order, "Lamps 4, 9 lost their dimmers."
- On a screen of 80 columns or more, each value in the three sheets is under its own heading, and nothing is lost. Long text continues within its column. A table of levels has as many dimmers as fit, up to the twelve that it has on paper.
- On the printed drawing, lamps with the same aiming point share one label, in rising order, and a lamp that has no dimmer is marked "none". No aim, dimmer or filter label is printed on other text, a lamp, an aim or a bar, or nearer to another lamp or aim than to its own. It may go on the other side. One that still has no room is left off, and a line under the drawing says that the tables give it.
- Where two lamps' own numbers would run together on the drawing, the lower number is left off in the same way, with its dimmer and filter.
- A lamp that's off in every scene gets no dimmer.
- On the plan, a lamp's or an aiming point's number is shown only if it's whole, touches no other digits on its row and hides no other lamp. Otherwise there's a ● for the lamp, or a ○ for the aim. A digit in an area's name gives way to a number beside it, and becomes "…".
- On every screen, a number that a form or the help partly covers isn't shown at all. A decimal point, and the + of an aiming point, are part of the number. One that's clear of the form still shows.
- Unless a form or the help covers it, the selected lamp always shows its number on its bar, and at its aim unless the two would run together. It may hide other marks, and at the plan's right edge its number moves left to stay whole. A lamp hides any aiming point in its own cell.
- A new lamp hangs on the bar that was last selected, by itself or by working on one of its lamps. It takes the lowest free number, and is at full in the scene that's shown, or in all of them under "All lamps on". A new scene starts as a copy of the current one.
- A bar can't be removed, or shortened, from under its lamps. Lamps less than 30 cm apart on one bar get a warning on the hanging plan.
- Any filter code can be typed. Thirteen of Lee's are known by name and color, and the others are drawn white.
- A change is saved within about half a second, so a crash can lose that much. If the last save fails, the plot is printed on the terminal.
- If plot.json is missing or damaged when the program ends, the open show is saved again. If it can't be read at all, it may be a sound plot, so it's left alone and the show is printed, as for a failed save.
- On a rig of 72 lamps and 24 dimmers, held or not, a level whose key is held down is shown and saved within two seconds of the last key. Closing the terminal a second later, or a signal to stop, loses none of those keys. Each is one step for undo.
- Undo lasts until the program ends. A drag is one step, and one that ends where it began leaves undo and redo as they were.
- The program owns plot.json while the show is open, and the next change replaces a sound plot that's been put there. Saves follow the folder if it's renamed. The folder may be a link, but a plot.json that's a link is refused.
