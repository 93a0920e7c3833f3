# Notes

## Rules that must always hold
1. No dimmer carries more watts than its rating.
2. Lamps share a dimmer only if their levels match in every scene.
3. An area counts as lit only where a beam reaches an actor's face at the chosen height. If the hanging plan has no warning about an area, some one scene lights all of it from both sides.
4. No lamp that I use goes missing: it's on one dimmer, or I'm told that it has none, and then no dimmer could have taken it.
5. Every lamp hangs on a bar that exists, within its length, and has a level in every scene.
6. My show is never lost. The saved plot survives a crash, a second copy of the program and a file that can't be read. When the program ends, the show is saved or is printed on the terminal, unless someone put another sound plot in its place.
7. Every saved show opens, with each lamp on the same dimmer as before.
8. Every lamp number or level that I can read is the true one for the place where it's shown.
9. A crew that starts from the record and follows the list ends up with exactly the dimmer sheet's rig. However I renumber, it never takes a removed lamp for one that's staying.
10. Holding never changes any lamp's dimmer, and leaves nothing to replug. While held, a used lamp leaves its recorded dimmer only for its own pin, or because that dimmer is gone or can't take it along with the lamps that it now has.
11. Renumbering never loses or doubles a lamp, and never changes where one hangs, its aim or its levels. Doing it again straight away changes nothing.

## Other rules that a user would notice

### The plot
- Distances are meters, to the centimeter, and at most 1,000. Left and right are the audience's. The stage and the areas are rectangles, and a bar runs across the stage or up it.
- If a show was saved with a face height above 3 m, the stage's form can't be kept until that height is mended.
- A new lamp hangs on the bar that was last selected, by itself or by working on one of its lamps. It takes the lowest free number, and is at full in the scene that's shown, or in all of them under "All lamps on". A new scene starts as a copy of the current one.
- A bar can't be removed, or shortened, from under its lamps.
- Any filter code can be typed. Thirteen of Lee's are known by name and color, and the others are drawn white.

### Light
- The actor is taken to face the audience, and each area needs light from both the left and the right. A lamp counts for a side if it's at least 1 m to that side for every 4 m that it's in front of the face or above it, and at most 1 m behind for every 2 m to the side. So flat front light, top light and back light count for neither side.
- A beam is a cone with a hard edge. Nothing casts a shadow, and any level above 0% counts as light. A faint pool is drawn brighter than it is, so that it can be seen.
- One of an area's 100 tiles counts only if one beam covers all of it. So two pools that overlap by less than a tile can be reported as leaving a gap. An area that's an odd number of centimeters across is measured half a centimeter past each edge.
- "All lamps on" draws every lamp's pool, so that it can be aimed, even if the lamp has no dimmer.

### Dimmers
- A lamp that's off in every scene gets no dimmer.
- In a show that isn't held, the program chooses who goes without, and doesn't know which lamps matter most. Changing a lamp's watts or levels, the number of lamps or the rack may move other lamps to other dimmers.
- The levels screen shows five rows of advice, and the dimmer sheet has all of it.
- If `m` costs other lamps their dimmers, the screen says "Lamp 4 lost its dimmer." or, in rising order, "Lamps 4, 9 lost their dimmers."

### A held rig
- The sharing follows three steps. A dimmer can take lamps if rules 1 and 2 still hold.
  1. Pinned lamps go on their dimmers, in rising number. One whose dimmer can't take it, or is gone, is treated as unpinned for now, and the dimmer sheet warns of it.
  2. Each dimmer keeps as many as it can take of its recorded lamps that aren't yet placed. Between equally many, it keeps the set with the lowest number, then the next lowest, and so on.
  3. Each remaining lamp, in rising number, joins the lowest-numbered dimmer in use that can take it, or else the lowest-rated empty one that can, the lowest-numbered among equals. Otherwise it goes without.
- The record and the pins are saved. They know a dimmer by its number, whatever is then typed for the rack. A pin outlasts its dimmer, and that lamp's form can't be kept until the pin is changed or cleared.
- A lamp can only be pinned while the rig is held. One that's off in every scene keeps its pin.
- The dimmer that `m` offers is the one that the lamp named in the advice is on just then. A pin that `m` sets replaces any other. The three steps place the other lamps, so even the named one may move.
- The list of what to replug has the removed lamps by rising dimmer, and then alphabetically, whatever their capitals. The hung lamps follow in rising number. If the list is empty, the sheet says "Nothing to replug."
- A removed lamp is listed by its kind, its filter if it has one, its bar and its "From middle", as they were when it was removed. One that was removed before the program saved those is "Unknown lamp (removed)".
- New lamps skip a removed lamp's number until `h`, `H` or a renumbering that gives it to another lamp. A lamp that had no dimmer at `h` isn't cabled, so it isn't in the record: removing it lists nothing, and frees its number.

### The paperwork
- The hanging plan has at most one warning for each area, in the areas' order. An area that's short under "All lamps on" gets its percentages. One that's fully lit there, but in no single scene, gets "No scene lights Sofa fully from both sides." An area that one scene lights gets no warning, however dark it is in the others.
- Lamps less than 30 cm apart on one bar get a warning on the hanging plan.
- On a screen of 80 columns or more, each value in the three sheets is under its own heading, and nothing is lost. Long text continues within its column. A table of levels has as many dimmers as fit, up to the twelve that it has on paper.
- On the printed drawing, lamps with the same aiming point share one label, in rising order, and a lamp that has no dimmer is marked "none". No aim, dimmer or filter label is printed on other text, a lamp, an aim or a bar, or nearer to another lamp or aim than to its own. It may go on the other side. One that still has no room is left off, and a line under the drawing says that the tables give it. Where two lamps' own numbers would run together, the lower number is left off in the same way, with its dimmer and filter.

### Numbers on the screen
- On the plan, a lamp's or an aiming point's number is shown only if it's whole, touches no other digits on its row and hides no other lamp. Otherwise there's a ● for the lamp, or a ○ for the aim. A digit in an area's name gives way to a number beside it, and becomes "…".
- The selected lamp always shows its number on its bar, and at its aim unless the two would run together. It may hide other marks, and at the plan's right edge its number moves left to stay whole. A lamp hides any aiming point in its own cell.
- On every screen, a number that a form or the help partly covers isn't shown at all, even the selected lamp's. A decimal point, and the + of an aiming point, are part of the number.

### Undo
- `h`, `H`, `m`, a renumbering, a drag and each repeat of a key that's held down are each one step for undo, if they change anything. A drag that ends where it began leaves undo and redo as they were. Undo lasts until the program ends.
- The same lamp stays selected through a renumbering, and when that's undone or redone.

### Saving
- A change is saved within about half a second, so a crash can lose that much.
- On a rig of 72 lamps and 24 dimmers, held or not, a level whose key is held down is shown and saved within two seconds of the last key. Closing the terminal a second later, or a signal to stop, loses none of those keys.
- If plot.json is missing or damaged when the program ends, the open show is saved again. If it can't be read at all, it may be a sound plot, so it's left alone and the show is printed on the terminal, as it is if the last save fails.
- Saves follow the folder if it's renamed. The folder may be a link, but a plot.json that's a link is refused.
