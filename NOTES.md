# Notes

## Open questions about the spec
- **What is light "from one side"?** The actor is taken to face the audience, and each area needs light from both the left and the right. A lamp counts for a side if it's at least 1 m to that side for every 4 m that it's in front of the face or above it, and at most 1 m behind for every 2 m to the side. So flat front light, top light and back light count for neither side. A stage in the round would need another rule.
- **Who goes without when the dimmers run out?** The program powers as many lamps as it can, and names the rest. It never bends a rule to fit one in, and doesn't know which lamps matter most.

## Rules that must always hold
1. No dimmer carries more watts than its rating.
2. Lamps share a dimmer only if their levels match in every scene.
3. An area counts as lit only where a beam reaches an actor's face at the chosen height.
4. No lamp that I use goes missing: it's on one dimmer, or I'm told that it has none, and then no dimmer could have taken it.
5. Every lamp hangs on a bar that exists, within its length, and has a level in every scene.
6. My saved plot is never lost to a crash, a second copy of the program or a file that can't be read.
