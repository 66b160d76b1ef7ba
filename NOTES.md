# Notes

## Rules that must always hold
1. Lifting a pot off its scale never counts as drying, however light the pot is.
2. Water that drains straight out, or that I've emptied from the saucer by README.md's rule, never counts as used by the plant or held by the pot. Nor does a load count as held once it's taken off again, by README.md's rule.
3. Nobody is told to give a pot more than the forecast gives it room for then, or than it has been seen to hold, which is the most that one watering left in it.
4. Picking a tomato doesn't make a pot look thirstier, or its plant look greedier. Only where a picking can't be told from lost water, or from a load that's taken off again, may the pot look thirstier.
5. A pot that won't last until I'm back is never left off the list, apart from the limits that README.md gives.
6. What the panel can't judge is never called safe. That includes a pot whose scale is stuck, by README.md's rule, and a file with no pot, which never gets "No visits needed".
7. The hours in which a scale was stuck never slow its pot's forecast.
8. If the helper's plan is followed, no pot reaches its dry point before I'm back, by the forecast, unless the plan names it under "Dry anyway" or "Check by hand".
9. With a measure, every amount that the helper is given is a whole number of measures. Any other amount is in steps of 5 ml.
10. Watering during a trip never counts as my habit, apart from a pot's first watering. Drying that would teach the rates with no trip saved teaches them with one too, and a trip may teach them more.
11. Nothing that the scale showed before I typed a dry point moves it, settled or not.
12. The panel never changes my readings, and never loses a choice that I made without telling me.

## Other rules
### Readings
- Blank lines, lines that begin with `#` and a heading that begins with `time` are ignored. A line isn't read until its newline is written.
- A line is skipped, and counted on the screen, if it's damaged, weighs over a tonne, is no later than its pot's last, or is over two hours in the future.
- So times with no offset lose the hour that's repeated when the clocks go back.
- A temperature outside -40 to 70 °C counts as missing. One that's reported while the pot is lifted can stand in for a missing one, and one on a skipped line can't. Weights and temperatures are rounded to whole numbers.
- A pot's name is matched exactly, apart from the spaces around it. A scale that has only ever been empty isn't listed.
- A file that's replaced, cut or rewritten is learned from afresh. One that's missing is an error at the start, and a warning later.

### Telling changes apart
- A scale's noise is at least 10 g, and one and a half of its steps.
- A scale's step counts as 100 g until its weight first changes. Two drops are the same size if they're within a gram, and a pot could have dried that much if it wouldn't be sudden.
- A drop is sudden if it's faster than three times the usual rate plus 1% of the pot's weight an hour, or 5% on its first day. Smaller drops are added up for five minutes at a time. So the less often a scale reports, the larger a picking has to be, and a very slow one counts as drying.
- A pot that loses over half of its weight for good is shown as lifted until it's forgotten.
- After a drop that may be a lift off a heavy saucer, what's left has been seen to dry once it has lost more than the noise. The countdown goes on meanwhile.
- A pot whose latest believed weight is over six hours old shows "weight hasn't settled", unless it's listed for watering.
- What a pot loses during a silence of over six hours isn't counted as use or learned from.
- What a stuck scale's pot was expected to lose is added up at the temperatures that the scale went on reporting. It's compared with the noise as that stands now, so a wobbly scale that freezes is doubted no later than a steady one.
- A pot that only gets its countdown from stuck hours is stuck too, and loses it again. A lift ends a run of equal readings.
- A stuck scale's temperatures are ignored. Its pot's weight is shown as "stuck", and its chart has a gap.
- A rise isn't water if it more than doubles the pot's full weight, apart from README.md's rule for a light pot. Nor is one that doesn't drain, if it goes far past a full weight at which the pot has drained, or matches the latest sudden drop that wasn't run-off. That drop has to be within a day, or an hour if it was under a tenth of the pot's weight.
- A rise counts as water before it has settled, if it's within those limits by what it has shown so far. `x` asks about it from the start, and outranks that.
- The 18 hours for emptying a saucer, and the 24 for taking off a load, run between the two times that the diary would give. A heft or a lift that leaves the weight unchanged isn't the first drop.
- A drop undoes a rise if it's no less than what the diary says was kept, and no more than that plus what may have dried since the last reading before the rise, give or take the noise. The diary then gives the drop's weight for both. Anything that's put on in between is the latest rise, even if it's too heavy to pass for water.
- Run-off is matched to the latest rise that qualifies, back to the latest watering. Something that was put back doesn't qualify. Without its run-off, the rise has to pass the limits for one that doesn't drain, or a picking would turn a brick into water.
- A drop that hadn't steadied is measured at its deepest, or else at the first step back up that the watering bears out. It's forgotten if the scale showed the old weight again before the watering, or if the pot goes out of sight for over three hours while the watering settles. One that's borne out is run-off if it fits that rule.
- Emptied run-off also bears out a drop just before its own watering, which is then a picking.
- A soaking that leaves the pot no heavier than before the drop has to be seen still draining two minutes on, or it's taken for a hand. One that never even passes that weight has to end about full, for the picked weight.
- A rise that leaves the pot lighter, by over twice the drying expected, was a hand that picked. If that took over three hours, the loss also has to be fast enough to be sudden.
- The first hour of a pot's readings is treated as drainage, in case it was just watered.

### Learning and advice
- The full weight is the highest of the last three waterings that drained or set a record. It's shown with ≥ until one has drained.
- The usual dry point is the median of how far below full the pot was before its last five waterings, or the lesser of the middle two. If a watering lowers the full weight, those distances shrink by as much, so the dry point stays where it was.
- A chosen dry point starts at the weight that was typed. It moves with whatever is put on or taken off afterward, and with growth, by README.md's rule. Emptied run-off, a rise that's corrected or undone, and a fall in the full weight don't move it. If the readings don't go back to when it was typed, it's the distance below full that it was then.
- Until a change has settled, a dry point that's typed after it is compared with the weight on the scale, and `d` gives the full weight with that change. The pot's own "Full" waits for it to settle.
- Rates are learned in bands of 5 °C, and every two days all that has been learned counts for half, at every temperature.
- A temperature with under two hours to its name takes the nearest cooler rate plus a third for each 5 °C, or else the nearest warmer rate. It keeps its own old rate if that's faster.
- Warmer weather takes the fastest rate on the way up from the latest day's temperature.
- The forecast repeats the latest day's temperatures, and goes on counting down while a scale is silent or its pot is lifted.
- A pot that lasts with under a tenth of the trip to spare is marked "only just".
- A day with no time means 23:59, and today's weekday means next week's. An empty or passed return time means no trip, and the list then has the pots that are dry now. The warmer or cooler weather stays until it's changed.
- A trip runs from the moment that its return time is entered, up to but not including the moment that it passes, is called off or is replaced.
- If the choices can't be saved, the panel says so and keeps trying, and exits with 1 if they still aren't. It won't start on a choices file that it can't read.

### The helper's plan
- The helper's times are hours and minutes, such as `8:00` or `18:30`, and a weekday is three or more letters of its name. A time that the clocks show twice is the second, and one that they skip moves on by as much as they do.
- A pot that reaches its dry point just as the helper comes, or just as I'm back, hasn't lasted.
- A pot that won't last, but has no room for 5 ml, is shown as "full". "Now" is left out if it has no pots.
- If a pot won't last and none of the helper's times falls in the trip, the plan says that the helper can't come, and not "No visits needed".
- A measure is typed in digits alone, so `200 ml` and `1,000` are refused. Measures are counted from the pot's room to the gram, and not from the nearest 5 ml.
- With a measure, a pot that wouldn't last until the next visit, but can't take one at this, is shown as "no room for a measure". If a pot won't last and the measure rules out every visit, the plan says that.
- The plan stays open when a return time is entered. Pots are in order of name under every heading, whatever their case.
- A file whose pots have all been forgotten, or whose scales have only been empty, has no pot to plan for. One whose only pot has never been watered gets its sheet, with "No visits needed" after "Check by hand".
- `--plan` replaces any control characters in a name, and counts skipped lines on standard error.
