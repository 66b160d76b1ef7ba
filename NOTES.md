# Notes

## Open questions
- **What do the scales write?** SPEC.md doesn't say. The panel reads one file of `time,pot,grams,celsius` lines.
- **Is every rise in weight water?** A scale can't tell a small drink from a cane of the same weight. A rise counts as water unless it can't be.
- **What has a pot "been seen to hold"?** Here it's the most that one watering added to its weight, once the drainage had stopped.

## Rules that must always hold
1. Lifting a pot off its scale never counts as drying.
2. Water that drains straight out isn't counted as used by the plant.
3. I'm never told to give a pot more than it has been seen to hold.
4. Picking a tomato doesn't make a pot look thirstier, or its plant look greedier.
5. A pot that won't last until I'm back is never left off the list, and one that the panel can't judge is never called safe.
6. The panel never changes my readings, and never loses a choice that I made without telling me.
