# Thirsty Pot Panel
This is a full-screen terminal program for a gardener whose greenhouse pots stand on scales. You tell it when you'll be back, and it lists the pots to water now and how much each can take. For a longer trip, it plans a helper's visits.

It works from the file that the scales add their readings to. It tells watering, drainage, slow drying, lifts and pickings apart, learns each pot's full weight and how fast it dries at each temperature, and counts down to the weight at which the pot is dry.

## Try it
These commands build the program, make up twelve days of readings for six pots, and open the panel on them:

    stet build
    python3 sample/readings.py > tmp/sample.csv
    tmp/main tmp/sample.csv --choices tmp/choices.json

Press `r`, type `2d` and press Enter, to say that you'll be back in two days. The panel then shows a list like this one. The sample ends when you make it, so your amounts, times and groups will differ.

    Water now
      Basil       95 ml  or it's dry Sun 10 Jan 06:26
      Tomato     190 ml  or it's dry Sun 10 Jan 16:20
      Chili      170 ml  or it's dry Sun 10 Jan 20:31

    Water now, and find a helper or some shade
      Cucumber   470 ml  even then, dry Sat 9 Jan 22:34

    Check by hand
      Aloe               no watering seen yet

    No need to water
      Lemon              lasts until Mon 11 Jan 23:13

Press `h` to see when a helper should come, and `q` to quit. Your return time is saved, so this command now prints the helper's plan as plain text:

    tmp/main tmp/sample.csv --choices tmp/choices.json --plan

## What's proved, and what's only tested
The compiler proves that the panel keeps to its rules, for any readings. These are the main ones, and [the last section](#the-proofs-in-detail) says exactly what each covers.

- Nothing counts as drying while the panel takes a pot to be lifted or draining, and nor does a sudden drop.
- You're never told to give a pot more than it has been seen to hold, or than it's reckoned to have room for.
- A pot is listed for watering exactly if the forecast takes it to its dry point by your return.
- A pot is never said to last while the panel takes its scale to be silent or stuck, or before it has been learned.
- If a helper's plan is followed, every pot stays above its dry point by the forecast, unless the plan marks it as dry anyway or to be checked.

The proofs don't say that the panel's guesses are right. Whether it tells a watering from a cane, or a picking from fast drying, a heft or run-off, is only tested, against a simulated pot whose true water is known. The same goes for whether the learned weights, rates and forecast are near the truth. None of it has met a real scale, and [Guesses and limits](#guesses-and-limits) lists the ways in which it can be wrong.

Every rule also relies on three jobs that are only tested. They are reading the scales' file and showing the answers, learning how much a scale wobbles, and keeping track of a dry point that you chose.

## Using your own scales
Run `tmp/main FILE`, where each line of FILE is `time,pot,grams,celsius`:

    2027-01-07T09:30:00Z,Basil,1480.5,21.3
    2027-01-07 09:35,Sweet pepper,3120,21
    1799314500,Aloe,1302

The time is ISO 8601 (local, if it has no offset) or Unix seconds, and the temperature may be left out. A reading every few minutes works best. A pot gets its countdown after a day of readings and one watering, and it's best to water it until it drains.

Everything is learned again from the file at each start, so keep the old lines. A year of six pots' readings, one a minute, loads in about a second. Your choices are kept in `~/.local/state/thirsty/choices.json` (or under `$XDG_STATE_HOME`), unless you give `--choices`.

| Key | |
|-|-|
| ↑ ↓ | Select a pot |
| `r` | Enter your return time: `3d`, `1w 12h`, `18:00`, `fri 18:00`, `tomorrow` or `2027-01-12` |
| `w` | Switch between the pots and the watering list |
| `h` | Open or close the helper's plan |
| `t` | In that plan, say when the helper can come: `08:00 20:00` or `tue sat 18:00`. Until then, it's 18:00 every day |
| `m` | In that plan, say how many ml the helper's cup or can holds, from `10` to `5000`. Leave it empty for no measure |
| `+` `-` | Expect weather that's 5 °C warmer or cooler than the last day's |
| `d` | Choose the weight at which this pot is dry. Until then, it's where you usually water it |
| `x` | Say whether its latest gain in weight was water, or something like a cane |
| `f` | Forget this pot, if it was repotted or has gone |
| `q` | Quit |

In the chart, green is drying, blue a watering, magenta a sudden change and cyan a lift. Gray is the forecast, and red is where that reaches the dry point.

### A plan for a helper
Enter a return time of up to 90 days, and press `h`. The plan starts with "Now", which has the watering list's amounts, and assumes that you give them. Each visit is at the helper's last time before any pot would go dry, had all of them been watered the time before, or else at their next. It waters only the pots that wouldn't last until the visit after, or until you're back, and each gets all that it can take.

Above those, "Dry anyway" says which pots still reach their dry point, and when they first do. "Check by hand" says which are in doubt, and why. One that has never been watered gets no amounts, and one that's still learning gets visits by its rates so far.

If you give the helper's measure with `m`, each amount at a visit is as many whole measures as the pot can take, such as `600 ml (3 measures)`. "Now" and the watering list are for your own jug, and don't change.

`--plan` prints the plan by the choices that you made in the panel, and saves nothing. If there's no return time, the trip is too long or it has read no pot, it prints no sheet, says so on standard error and exits with 1.

## Guesses and limits
A scale can't settle everything, so the panel goes by simple rules, and your word by `x` outranks them. Most of the sections below give a rule, and then where it goes wrong. A pot that "looks wetter" may be left off the list when it's dry, and one that "looks thirstier" may be listed too soon or offered too much. A scale's "noise" is the largest change that's taken for a wobble, and a "heft" is a hand that briefly takes some of a pot's weight.

### Run-off in the saucer
The first sudden drop within 18 hours of the latest watering is emptied run-off if that watering showed no drainage, was the pot's first or went past its full weight, and added more than the drop. The watering then counts as having drained that much. So does a rise that was too heavy to pass for water, if it passes without the run-off.
- Fruit that's picked before you empty the saucer, or after such a watering with no saucer, is taken for run-off. The pot then seems to hold less, or to be thirstier.
- Run-off that's emptied late, in a second go, after a picking or a further top-up, or after a watering that also drained away, is taken for a picking. The pot then seems to hold too much, and may be left off the list when it's dry.
- Run-off that's emptied just before a watering that doesn't drain is taken for a heft, and still counts as held.
- Until the saucer is emptied, its water counts as held, or the whole watering shows as "put on".

### A can or a cat
A rise that passed for water wasn't, if the first sudden drop after it comes within 24 hours and is as large as what stayed of it. That's to within the scale's noise, allowing for drying while it settled, and whether or not it seemed to drain. The diary then has it as put on and taken off, and the full weight, the dry point and what the pot holds are as if it had never come. Only the latest rise is undone.
- A picking that happens to match a watering undoes it. The pot then looks thirstier, and if that was its only watering, it loses its countdown.
- A load still counts as water while it's there. It goes on counting if it stays over a day, leaves lighter or heavier than it came or in two goes, or if a watering, a picking or another load comes first. The same goes if you water the pot as you take it off, before the scale has steadied, as when you pick up the can and pour it, since that drop can't be told from a heft. The pot then seems to hold too much or looks wetter than it is, and may be left off the list. Press `x` while it's still the latest gain.
- A can that's put on as the pot is soaked, and taken off later, adds its weight to what the pot holds. So does a prop that takes some of the weight, and goes as the pot is soaked. With 1,500 g of either, a pot that holds 791 ml shows over 2,100, and may be offered too much or left off the list.
- A top-up of the load's own weight, soon after it, may be taken for the load being put back. The pot then looks thirstier.
- A load that more than doubled the pot's weight may only be undone once the pot is seen to dry again, as for a heavy saucer below.
- A can that's put on after a gentle watering which went past full, and is too heavy to pass for water, can be taken for that watering's run-off when it goes. It then stays in the full weight, and the pot looks thirstier.

### Canes and stakes
- A cane may pass for water, and make its pot look wetter, until you correct it.
- Saying with `x` that a stake wasn't water also covers a soaking that comes before the stake has settled, which takes an hour or more. The water then shows as "put on", and the pot looks that much thirstier. A chosen dry point rises by the water's weight too, and stays there until you choose it again.

### Drainage
What a pot loses after a watering is drainage for at least an hour, and until the flow dies down.
- Fruit that's picked while the pot is draining counts as drainage. Where a picking can't be told from lost water, the pot may look that much thirstier, for up to four soakings. A chosen dry point stays that much too high until the plant has grown back, or you choose it again.
- If a clogged pot takes most of a day to drain, that partly counts as held, and then as used. Its whole soaking can also show as "put on", and it then looks far thirstier than it is.
- If a watering follows a picking and doesn't pass the weight before it, slow drainage can count as use, and speed up the rates.

### Picking just before watering
A sudden drop that hadn't steadied when a watering began is a picking, if that watering drains and settles short of the full weight by at least half of the drop. The picking weighs the drop or the shortfall, whichever is less. Otherwise the drop is taken for a heft, and ignored.
- A heft is taken for a picking if the water then runs straight past dry compost, or if a bump makes a top-up look as if it drained. The pot then looks wetter than it is.
- A picking is missed if the watering doesn't drain or is the pot's first, and may be if it outweighs the water. The pot then looks thirstier.

### A light pot
Until a pot has been seen to drain, a rise that drains is water if it leaves the pot at up to four times its weight. Otherwise water can at most double its full weight.
- Something heavy that lands hard or is pressed down looks like a rise that drains, and is taken for water.
- A first soaking shows as "put on" if it leaves the pot over four times as heavy, or over twice with all of its run-off in the saucer. Press `x` once.

### A heavy saucer
A drop of over a quarter of the weight may be the pot leaving its saucer, so it's only a picking once what's left is seen to dry.
- A harvest that large is missed if a top-up follows before then. The pot then looks thirstier.
- If the saucer weighs over three times the dry pot, or its run-off evaporates meanwhile, a lift shows as a picking. A long spell away then makes the pot look wetter, and seem to dry more slowly. Lift both together.

### Silences and lifts
What a pot loses while its scale is silent, or while it's lifted, is meant to count as missing water. It doesn't in these two cases.
- After one low reading just before a silence, such as a heft, what dried meanwhile passes for a picking. The pot then looks that much wetter, and a single night is enough for that.
- A silence or a lift just after the first soaking, before that has settled, leaves the full weight too low by what dried meanwhile. The pot seems to hold too little, and its next watering can show as "put on". It may then be called dry at any weight, and be offered more than it has room for.

### An early dry point
A pot's first watering that drains, also into a saucer that you then empty, doesn't move a dry point that you chose. It shows room that hadn't been seen. Any other watering that sets a record is taken for growth, and raises it by as much.
- If the plant has grown since you chose it, and that only shows at the first soaking, the dry point is that much too low. The pot may then be left off the list, so choose it again.
- Larger and larger waterings that don't drain raise it, and so does the second soaking if the first ran straight past dry compost. The pot then looks thirstier, as it does until the saucer is emptied.

### A dry point that's typed while a change is settling
It's for the pot as it stands, so nothing that the scale had shown moves it. If the scale jumps again before it has settled, the two settle as one change, and only the part that came afterward moves it.
- Two that cancel out don't move it, and nor does a picking that water hides. A drop counts as shown as far as the scale had fallen, even if that was a heft.
- A gain that's followed by a drop only counts as two changes if you said with `x` that it wasn't water. Otherwise the drop may not lower the dry point, and the pot looks thirstier.

### Rates and weather
- A reading with no temperature takes its pot's latest, if that's no more than two hours old. Otherwise it counts at the pot's average rate, so a thermometer that's read less often can miss a heat wave and leave a pot off the list.
- With hourly readings, drying in the sun at over three times the usual rate can be taken for a picking. The pot then looks wetter than it is.
- No rates are learned while a pot is over a quarter deeper than it's usually watered at, since it may be wilting. That's so even if you chose a deeper dry point, so a pot that dries faster down there may be left off the list.
- Expecting warmer weather may not speed up the forecast. All temperatures from 35 °C up share one rate, so warmth past that changes nothing, though the heading still says that it's warmer.
- You and a helper both water early for a trip. So from when you enter a return time until it passes or you call it off, waterings don't count toward a pot's usual dry point, unless it's the pot's first. They teach everything else. A return time that's entered weeks ahead therefore leaves out those weeks too. A trip that an older version saved counts from when the panel is next opened.

### A noisy scale
Each scale's noise is learned from its readings, and a change within it isn't noticed.
- Top-ups within the noise cancel out the drying. A pot that gets a little water every day can seem to use almost none, and be left off the list for a trip on which it gets none.
- If the noise is learned too low, drying passes for picking, and that can leave a dry pot off the list too.

### A coarse scale
A scale may count in steps of up to 100 g, and one step is then drying, and not a picking. Three smaller changes in a row show that it's finer than was thought, so one reading between two steps changes nothing. Two drops of the same size show that it's coarser, if the weight stayed exactly the same between them for long enough that the pot could have dried that much. The first of those is then no longer a picking.
- A weight is only known to within a step, and the countdown waits for the next. So a pot can go dry up to a step and a half before it's shown to, and be left off the list. On a 100 g scale, choose a dry point that's 150 g higher. Its rates are rough too, at a temperature that has only seen a few steps.
- When you swap in a coarser scale, it can seem stuck at first, and its first step or two can pass for pickings. So can a stray reading that's more than a step out. While the diary shows such a picking, the pot looks that much wetter, until its next soaking.
- A picking or a top-up of one step isn't noticed. Such top-ups pass for slower drying, and may leave the pot off the list. Two pickings that happen to fit the rule are taken for steps, and the pot looks thirstier.
- Steps of over 100 g aren't supported, and nor is a coarse scale that often shows weights between its steps. Their drying can pass for picking, and a dry pot then looks full.

### A stuck scale
A drying pot that has its countdown is stuck once its scale has shown exactly the same weight for over six hours, if the rates known at the first of those readings expected it to lose over three times the scale's noise by then. Until the weight changes, it's judged as if its scale had been silent since that reading, and shows "scale seems stuck". Those hours teach nothing, the countdown goes on, and what it lost is missing water.
- A scale that wobbles while it's stuck isn't noticed. Nor is one that frees itself before the rule is met, which takes longer for a slow plant, or if the thermometer sticks in the cold too. Those hours slow the rates, and the lost water may pass for a picking, so the pot may be left off the list.
- A scale that goes back to its stuck weight after a lift is believed for another six hours.
- A scale that sticks while the pot drains gives it too high a full weight, and the pot seems to hold too much. It's still doubted six hours from its first stuck reading, but a watering or a picking that settled meanwhile stands.
- A plant that stops drinking, because it's wilted or dormant, looks stuck on a steady scale, and thirstier than it is. Its slower rates aren't learned from those hours, so press `f` if it goes on.
- A scale that's stuck from its first hours, or has only a saucer on it, looks like a plant that uses nothing. Press `f` once it's weighing its pot.

### Faulty readings
- A line with a wrong, future date is believed if the file is learned afresh once that date has come. Its pot's lines up to then are skipped, and what dried in that time passes for a picking, so the pot looks wetter.
- If a pot's first reading is wildly high, all the rest count as "off its scale". It stays under "Check by hand" until you press `f`, which drops all of its history.
- A failed thermometer can take the weights with it. `nan` counts as no temperature, but a line with `-nan`, `inf`, `None`, `null` or `N/A` is skipped whole, and counted.
- `--plan` reads no pots from a pipe.

### The helper's plan
- A measure is never rounded up, so a large one can take more visits. A pot's visit is put off until it has room for one measure, and a pot that holds less than that gets none. The sheet may not say that the measure is why a pot is under "Dry anyway", so try a smaller one.
- The forecast goes on counting past the dry point, so a pot that has been dry may have less room than the plan thinks. It can be given all that it holds at two visits running.
- The plan can give up on a pot that one earlier visit would save, if its chosen dry point is deeper than it has been seen to hold.

### The screen and your choices
- Long names are cut short on the watering list. At 80 columns, those that only differ after their first 16 characters may look the same.
- Until you've pressed an arrow key, the top row is the one that's selected, even when the rows change places. So a second `d`, or `x` or `f`, may be about another pot. The dialog does name it.
- Two files of readings share their choices, by the pots' names, unless each has its own `--choices`. A dry point for one file's Tomato then applies to the other's, and may leave it off the list.
- An open panel doesn't follow its file of choices, so it doesn't show what's entered in a second panel. If that file is removed, the next save holds only the newest choice. The screen goes on showing the others, and doesn't say that they're no longer saved.

## The proofs in detail
The proofs are about the rules here and in NOTES.md. "Every pot" means every pot that was read.

### Telling changes apart
- **A missing temperature.** A reading with none is treated just as if it had its pot's latest, if that's no more than two hours old and the scale hasn't been stuck since. Otherwise it has none.
- **A coarse scale.** A drop that fits the rule for a second step is taken to be within the noise, and a picking that the diary has for the first step goes back into the full weight. No other drop does that. Remembering the first step's size, when a step is learned to be finer, and that this keeps a dry pot on the list are only tested.
- **A stuck scale.** A scale counts as stuck exactly when its rule above is met, and until its weight changes. The pot's use, rates, temperatures, noise and weight go back to what they were at the first stuck reading, and further readings of that weight teach nothing. The rules below are about all other readings.
- **Lifting.** Nothing is added to the plant's use or its drying rates during a lift, when the pot comes back, or across the gap.
  - A pot is lifted exactly while its scale reads 20 g or less, or under half of both its last calm weight and its weight before its latest gain. If that gain was a watering that more than doubled it, the second limit is three quarters.
  - So a reading under half of the least that the pot has ever weighed is always a lift.
  - A sudden drop to under three quarters of those weights stops the learning too, until the weight comes back or falls further. A lift that leaves more than that on the scale is treated as any other drop.
- **Drainage.** Once the weight jumps past the last calm weight by more than the noise, nothing counts as use or drying for at least an hour. The same goes for a drip that adds that much within one half-hour span. When a longer flow has died down is only tested. A watering that follows a picking or a lift, and doesn't pass the weight before it, isn't covered.
- **Drying.** Half an hour in which the pot did nothing but dry, with no long silence, counts as use. It also teaches the rate at its temperature, unless the pot is over a quarter deeper than both its usual dry point and the one that it would have if waterings during trips counted.
- **Picking.** A drop that's too fast for drying, by the limits in NOTES.md, isn't counted as use. Nor is one in small steps that add up to that within five minutes.
  - The pot looks no thirstier while the scale steadies. The full weight and the usual dry point then fall by as much, less the drying expected meanwhile. That doesn't cover run-off, a load, or fruit that's picked while the pot is draining.
  - A drop just before a watering is a picking exactly by its rule above, if the panel has kept track of that drop. Which drops it keeps track of while you handle a pot is only tested.
- **Run-off.** A sudden drop is taken for run-off exactly when it fits its rule above. The full weight, the usual dry point and what the pot holds are then as if that much had drained away by itself.
- **Loads.** A sudden drop undoes the latest rise exactly when it fits the rule for a can or a cat, and you haven't answered `x` about that rise. The full weight, the usual dry point and what the pot holds then go back to what they were. A picking just before the rise still stands.
- **The full weight and the usual dry point** change only when a drop steadies, a rise settles or a coarse scale's first step is given back, and then exactly by the rules in NOTES.md. A watering that shows no drainage never lowers the full weight. The usual dry point is always below full, by no more than the pot holds.
- **Trips.** How dry a pot was before a watering counts toward its usual dry point, unless the watering began during a trip and wasn't the pot's first. A trip's watering can still move the dry point, by changing the full weight or what the pot holds. Telling each pot of your trips, at once and after a restart, is only tested. So is that drying which teaches with no trip saved also teaches with one, for as long as the two agree on what's drying.

### Advice and choices
- **The amount** is never more than the pot holds, or than the room that it's reckoned to have, and it's within 5 ml of the lesser. What it holds is what one watering left in it an hour or more later, allowing for emptied run-off and a picking just before. A watering here is any rise that's within the limits for water, or that you said was water.
- **The list** has every pot, under the heading for its advice.
  - A pot is marked for watering exactly if the forecast takes it to its dry point by your return, and a later return never unmarks it. An amount is called enough exactly if it is, by that forecast.
  - The forecast counts every hour at the rate for its temperature. Expecting warmer weather never slows it, but may not speed it up.
  - A pot is never marked as lasting if it's off its scale, on a stuck scale, silent or unsettled for over six hours, not yet learned, or already at its dry point.
- **The helper's plan** is made exactly if your return is still to come and no more than 90 days off, and there's a pot.
  - Every pot that's in doubt is marked to be checked, with its reason.
  - Every pot that has been watered stays above its dry point until you're back, by the forecast and the plan's amounts, unless it's marked as dry anyway.
  - No amount is more than the pot holds, or than the forecast gives it room for.
  - With a measure, each amount at a visit is as many whole measures as fit. Any other amount is within 5 ml of all that fits.
  - Visits are after now and before your return.
  - It isn't proved that the plan saves every pot that it could. These are only tested, against a slow model: that the visits are at the right times and water the right pots, that none is empty with a measure, that "Now" matches the list, and when a pot goes dry.
- **Your choices.** Making one changes no other, except that forgetting a pot drops its own, and a return time replaces any trip that's dated as late or later. A choice counts as saved only once a save has succeeded. There's a last try when the screen closes, and it's an error if that fails. The panel changes files only to save the choices and to make their folder, and `--plan` does neither. That each key makes the right choice, and that the file reads back the same, is only tested.

### Where the proofs stop
These are only tested:
- Reading the scales' file, and putting the answers on the screen or on paper.
- Learning a scale's noise. One reading is only proved to widen it by no more than about a tenth, unless it's a coarse scale's second step.
- Where a dry point that you chose with `d` stands, at first, while a change settles, and after later pickings, waterings, loads and emptied run-off.
- The guess at the rate for a temperature that hasn't lately been seen, which is only proved to be no slower than some rate that has, or than the average.
- That a fall in the full weight leaves the usual dry point where the pot was watered.
- That the rates keep up with a growing plant. The proofs only say that all of them fade together.
- That the whole screen is the same for a stuck scale as for a silent one, also once it's freed.
- The diary, from which something that's put back is recognized.
- A soaking that never takes a picked pot back past its old weight, and telling that from a hand.
- Reading return times and the helper's times and measure, getting your word by `x` to its pot, and saving, with a failing disk, a power cut, a broken terminal and two panels at once.
- That no readings or keys make it panic.

### What's checked as it runs
The limits in package.stet let it write only its choices, or in their default folder. A pot's readings are checked to be in order, a watering to have added weight, and each of a helper's visits to be later than the one before.
