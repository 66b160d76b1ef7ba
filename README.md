# Thirsty Pot Panel
A full-screen terminal panel for greenhouse pots that stand on scales. It follows the file that the scales add to, and tells watering, drainage, slow drying, lifts and pickings apart. It learns each pot's full weight and how fast it dries at each temperature, and counts down to its dry point. Say when you'll be back, and it lists the pots to water now and how much each can take. For a longer trip, it plans a helper's visits.

## Running it
    stet build
    python3 sample/readings.py > tmp/sample.csv
    tmp/main tmp/sample.csv --choices tmp/choices.json

That shows twelve made-up days. Press `r`, type `2d` and press Enter. For your own scales, run `tmp/main FILE`, where each line of FILE is `time,pot,grams,celsius`:

    2027-01-07T09:30:00Z,Basil,1480.5,21.3
    2027-01-07 09:35,Sweet pepper,3120,21
    1799314500,Aloe,1302

The time is ISO 8601 (local, if it has no offset) or Unix seconds, and the temperature may be left out. A reading every few minutes works best. A pot gets its countdown after a day of readings and one watering, and it's best to water it until it drains.

All of that is learned again from the file at each start, so keep the old lines. A year of six pots' readings, one a minute, loads in about a second. Your choices are kept in `~/.local/state/thirsty/choices.json` (or under `$XDG_STATE_HOME`), unless you give `--choices`.

| Key | |
|-|-|
| ↑ ↓ | Select a pot |
| `r` | Enter your return time: `3d`, `1w 12h`, `18:00`, `fri 18:00`, `tomorrow` or `2027-01-12` |
| `w` | Switch between the pots and the watering list |
| `h` | Open or close the helper's plan |
| `t` | In that plan, say when the helper can come: `08:00 20:00` or `tue sat 18:00`. Until then, it's 18:00 every day |
| `m` | In that plan, say how many ml the helper's cup or can holds, from `10` to `5000`. Leave it empty for no measure |
| `+` `-` | Expect weather that's 5 °C warmer or cooler than the last day's |
| `d` | Choose the weight at which this pot is dry. Until then, it's where you usually water it |
| `x` | Say whether its latest gain in weight was water, or something like a cane |
| `f` | Forget this pot, if it was repotted or has gone |
| `q` | Quit |

In the chart, green is drying, blue a watering, magenta a sudden change and cyan a lift. Gray is the forecast, and red is where that reaches the dry point.

## A plan for a helper
Enter a return time of up to 90 days, such as `8d`, and press `h`. The plan starts with "Now", which has the watering list's amounts, and assumes that you give them. Each visit is at the helper's last time before any pot would go dry, had all of them been watered the time before, or else at their next. It waters only the pots that wouldn't last until the visit after, or until you're back, and each gets all that it can take.

Above those, "Dry anyway" says which pots still reach their dry point, and when they first do. "Check by hand" says which are in doubt, and why. One that has never been watered gets no amounts. One that's still learning gets visits by its rates so far, and is also under "Check by hand".

If you give the helper's measure with `m`, each amount at a visit is as many whole measures as the pot can take, such as `600 ml (3 measures)`. "Now" and the watering list are for your own jug, and don't change. It's never rounded up, so a large measure can take more visits. A pot's visit is put off until it has room for one measure, and a pot that holds less than that gets none. If that puts a pot under "Dry anyway", try a smaller measure.

    tmp/main tmp/sample.csv --choices tmp/choices.json --plan > tmp/plan.txt

That prints the same plan as plain text, by the choices that you made in the panel, and saves nothing. If there's no return time, or the trip is too long, it says so on standard error and exits with 1.

You and a helper both water early for a trip. So from when you enter a return time until it passes or you call it off, waterings don't count toward a pot's usual dry point, unless it's the pot's first. They teach everything else. A return time that's entered weeks ahead therefore leaves out those weeks too. A trip that an older version saved counts from when the panel is next opened.

## Where it has to guess
A scale can't settle everything, so these get simple rules. Your word by `x` outranks them.

- **Run-off in the saucer.** The first sudden drop within 18 hours of the latest watering is emptied run-off if that watering showed no drainage, was the pot's first or went past its full weight, and added more than the drop. The watering then counts as having drained that much. So does a rise that was too heavy to pass for water, if it passes without the run-off.
  - Fruit that's picked before you empty the saucer, or after such a watering with no saucer, is taken for run-off. The pot then seems to hold less, or to be thirstier.
  - Run-off that's emptied late, in a second go, after a picking or a further top-up, or after a watering that also drained away, is taken for a picking. The pot then seems to hold too much, and may be left off the list when it's dry.
  - Run-off that's emptied just before a watering that doesn't drain is taken for a heft, and still counts as held.
  - Until the saucer is emptied, its water counts as held, or the whole watering shows as "put on".
- **A can or a cat.** A rise that passed for water wasn't, if the first sudden drop after it comes within 24 hours and is as large as what stayed of it. That's to within the scale's noise, allowing for drying while it settled, and whether or not it seemed to drain. The diary then has it as put on and taken off, and the full weight, the dry point and what the pot holds are as if it had never come. Only the latest rise is undone.
  - A picking that happens to match a watering undoes it. The pot then looks thirstier, and if that was its only watering, it loses its countdown.
  - A load still counts as water while it's there. It goes on counting if it stays over a day, leaves lighter or heavier than it came or in two goes, or if a watering, a picking or another load comes first. The same goes if you water the pot as you take it off, before the scale has steadied, as when you pick up the can and pour it, since that drop can't be told from a heft. The pot then seems to hold too much or looks wetter than it is, and may be left off the list. Press `x` while it's still the latest gain.
  - A top-up of the load's own weight, soon after it, may be taken for the load being put back. The pot then looks thirstier.
  - A load that more than doubled the pot's weight may only be undone once the pot is seen to dry again, as for a heavy saucer below.
- **Picking just before watering.** A sudden drop that hadn't steadied when a watering began is a picking, if that watering drains and settles short of the full weight by at least half of the drop. The picking weighs the drop or the shortfall, whichever is less. Otherwise the drop is taken for a heft, and ignored.
  - A heft is taken for a picking if the water then runs straight past dry compost, or if a bump makes a top-up look as if it drained. The pot then looks wetter than it is.
  - A picking is missed if the watering doesn't drain or is the pot's first, and may be if it outweighs the water. The pot then looks thirstier.
- **A light pot.** Until a pot has been seen to drain, a rise that drains is water if it leaves the pot at up to four times its weight. Otherwise water can at most double its full weight.
  - Something heavy that lands hard or is pressed down looks like a rise that drains, and is taken for water.
  - A first soaking shows as "put on" if it leaves the pot over four times as heavy, or over twice with all of its run-off in the saucer. Press `x` once.
- **An early dry point.** A pot's first watering that drains, also into a saucer that you then empty, doesn't move a dry point that you chose. It shows room that hadn't been seen. Any other watering that sets a record is taken for growth, and raises it by as much.
  - If the plant has grown since you chose it, and that only shows at the first soaking, the dry point is that much too low. The pot may then be left off the list, so choose it again.
  - Larger and larger waterings that don't drain raise it, and so does the second soaking if the first ran straight past dry compost. The pot then looks thirstier, as it does until the saucer is emptied.
- **A heavy saucer.** A drop of over a quarter of the weight may be the pot leaving its saucer, so it's only a picking once what's left is seen to dry.
  - A harvest that large is missed if a top-up follows before then. The pot then looks thirstier.
  - If the saucer weighs over three times the dry pot, or its run-off evaporates meanwhile, a lift shows as a picking. A long spell away then makes the pot look wetter, and seem to dry more slowly. Lift both together.
- **Fruit that's picked while the pot is draining** counts as drainage. Where a picking can't be told from lost water, the pot may look that much thirstier, for up to four soakings. A chosen dry point stays that much too high until the plant has grown back, or you choose it again.
- **A cane** may pass for water, and make its pot look wetter, until you correct it.
- **Sun, on a slow scale.** With hourly readings, drying at over three times the usual rate can be taken for a picking. The pot then looks wetter than it is.
- **A clogged pot.** Drainage that takes most of a day partly counts as held, and then as used.
- **A stuck scale.** A drying pot that has its countdown is stuck once its scale has shown exactly the same weight for over six hours, if the rates known at the first of those readings expected it to lose over three times the scale's noise by then. Until the weight changes, it's judged as if its scale had been silent since that reading, and shows "scale seems stuck". Those hours teach nothing, the countdown goes on, and what it lost is missing water.
  - A scale that wobbles while it's stuck isn't noticed. Nor is one that frees itself before the rule is met, which takes longer for a slow plant, or if the thermometer sticks in the cold too. Those hours slow the rates, and the lost water may pass for a picking, so the pot may be left off the list.
  - A scale that goes back to its stuck weight after a lift is believed for another six hours.
  - A scale that sticks while the pot drains gives it too high a full weight, and the pot seems to hold too much. It's still doubted six hours from its first stuck reading, but a watering or a picking that settled meanwhile stands.
  - A plant that stops drinking, because it's wilted or dormant, looks stuck on a steady scale, and thirstier than it is. Its slower rates aren't learned from those hours, so press `f` if it goes on.
  - A scale that's stuck from its first hours, or has only a saucer on it, looks like a plant that uses nothing. Press `f` once it's weighing its pot.

## What's proved
These hold for any readings, in each call that returns. They say that the panel keeps to its rules, here and in NOTES.md, and not that its guesses are right. "Noise" is the margin that it has learned for a scale.

- **A stuck scale.** A scale is taken to be stuck exactly when the rule above is met, and until its weight changes. The pot's use, rates, temperatures, noise and last weight then go back to what they were at the first of those readings, and further readings of that weight change nothing but when it was last heard. That comes before the claims below, which are about all other readings.
- **Lifting.** A pot is lifted exactly while its scale reads 20 g or less, or under half of both its last calm weight and its weight before its latest gain. That last weight counts half as much again if the gain was a watering that more than doubled it, or turns out to have been once its run-off is emptied. So a reading under half of the least that the pot has ever weighed on its scale is always a lift. During a lift, and at the reading when the pot comes back, nothing is added to the plant's use or its drying rates, and no later measurement of drying reaches back across it. Nothing is learned after a sudden drop to under three quarters of those two weights either, until the weight comes back or falls further. A lift that leaves more on the scale is treated as any other drop.
- **Drainage.** After a jump in weight that's beyond the noise, nothing counts as use or drying for at least an hour. The same goes for a drip, once it adds up to that much within one half-hour span. When a longer flow has died down is only tested.
- **Drying.** Half an hour in which the pot did nothing but dry, with no long silence, is counted as use. Unless the plant may be wilting, it's also learned from, at its own temperature.
- **Picking.** A drop that's too fast for drying, by the limits in NOTES.md, isn't counted as use, whether it's measured from the last reading or from one that's noted every five minutes. While it steadies, the pot looks as it did at that reading. If it isn't run-off or a load, the full weight and the usual dry point then move by as much, less the drying expected meanwhile. A dip just before a watering is a picking only if that watering drains short of full by half of it, and never weighs more than the dip or the shortfall. Of the dips that were noted and haven't been forgotten, one that fits the rule is never missed. Which later dips are noted or forgotten while a pot is being handled is only tested, though each is a drop that the scale showed.
- **Run-off.** A sudden drop that fits the rule for run-off is always taken for it, and no other is. The full weight, the usual dry point and what the pot holds are then what they'd be if that much had drained away by itself.
- **Loads.** A sudden drop that fits the rule for a can or a cat always undoes the latest rise, and no other does, nor any after your word by `x`. The full weight, the usual dry point and what the pot holds are then exactly what they were before it, less any picking that it bore out. Its lines in the diary, and a chosen dry point, are only tested.
- **The full weight and the usual dry point** change only when a drop steadies or a rise settles, and then exactly by the rules in NOTES.md. A watering that shows no drainage never lowers the full weight, and the usual dry point is always below it, by no more than the pot holds.
- **The amount.** It's never more than the pot holds, or than the room that it's reckoned to have, and it's within 5 ml of the lesser. What it holds is only ever what one rise left in it an hour or more later, less any emptied run-off, plus a picking as above. That rise has to be within the limits for water, without its run-off, or be one that you said was water.
- **The list.** Every pot is on it, under the heading for its own verdict. A pot is marked for watering exactly if the forecast takes it to its dry point by your return, and a later return never unmarks it. The forecast counts every hour at the rate for its temperature, or for warmer weather at the fastest on the way up to it, so no hour is slower than in the last day's weather. An amount is offered as enough exactly if it is, by that forecast. A pot is never marked as lasting if it's seen to be off its scale, silent or unsettled for over six hours, on a stuck scale, not yet learned, or already reckoned to be at its dry point. Drawing the list is only tested.
- **Trips.** A watering doesn't count toward the usual dry point if its pot has had one before and, when it began, the latest return time that the pot has been told of was still to come. All other waterings do count, also when they're learned from again without their run-off. Telling each pot of your return times, at once and after a restart, is only tested.
- **The helper's plan.** There's one exactly if your return is still to come, and no more than 90 days off. Every pot that's in doubt is listed to be checked, with its reason. Every pot that has been watered is followed until you're back, and unless it's marked as dry anyway, it's above its dry point at every moment until then, by the forecast and the water that it's given now or at a visit. No amount is more than the pot holds, or than it has room for after the earlier ones, and each is within 5 ml of the lesser, or within one measure if it's at a visit and there's a measure. With a measure, every amount at a visit is a whole number of them. Visits are after now and before your return. That they're at the right times and water the right pots, that "Now" matches the list, that with a measure every visit has something to give, and the time at which a pot goes dry, are only tested, against a slow model. So is putting the plan and its counts on the screen or on paper, against examples.
- **Your choices.** Making one changes no other, except that forgetting a pot drops its own, and a return time replaces the record of any that isn't dated earlier. A save only marks choices as saved once it has succeeded. When the screen closes there's a last try, and the panel fails if that does. It changes files only to save the choices and to make their folder, and `--plan` does neither. That each key makes the right choice, and that the file reads back the same, is only tested.

## What's only tested
Whether those rules tell a watering from a cane, and a picking from fast drying, a heft or run-off, and whether the learned weights, rates and forecast are near the truth, is tested against a simulated pot whose true water is known. None of it has met a real scale.

The proofs also stop short of these, which are tested:
- How the noise is learned. One reading is proved to widen it by no more than about a tenth.
- The guess at the rate for a temperature that hasn't lately been seen, which is only proved to be no slower than some rate that has, or than the average.
- Where a chosen dry point stands after later pickings, waterings, loads and emptied run-off, and that a fall in the full weight leaves the usual one where the pot was watered.
- That the rates keep up with a growing plant. The proofs only say that all of them fade together.
- That the whole screen is the same for a stuck scale as for a silent one, also once it's freed.
- The diary, from which something that's put back is recognized.
- A soaking that never takes a picked pot back past its old weight, and telling that from a hand.
- Reading the file, return times, the helper's times and measure, getting your word by `x` to its pot, the screens, and saving, with a failing disk, a power cut, a broken terminal and two panels at once.
- That no readings or keys make it panic.

## What's checked as it runs
The limits in package.stet let it write only its choices, or in their default folder. A pot's readings are checked to be in order, a watering to have added weight, and each of a helper's visits to be later than the one before.
