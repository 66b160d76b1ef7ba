# Thirsty Pot Panel
A full-screen terminal panel for greenhouse pots that stand on scales. It follows the file that the scales add to, and tells watering, drainage, slow drying, lifts and pickings apart. It learns each pot's full weight and how fast it dries at each temperature, and counts down to its dry point. Say when you'll be back, and it lists the pots to water now and how much each can take.

## Running it
    stet build
    python3 sample/readings.py > tmp/sample.csv
    tmp/main tmp/sample.csv --choices tmp/choices.json

That shows twelve made-up days. Press `r`, type `2d` and press Enter. For your own scales, run `tmp/main FILE`, where each line of FILE is `time,pot,grams,celsius`:

    2027-01-07T09:30:00Z,Basil,1480.5,21.3
    2027-01-07 09:35,Sweet pepper,3120,21
    1799314500,Aloe,1302

The time is ISO 8601 (local, if it has no offset) or Unix seconds, and the temperature may be left out. A reading every few minutes works best. A pot gets its countdown after a day of readings and one watering, and it's best to water it until it drains.

All of that is learned again from the file at each start, so keep the old lines. A year of six pots' readings, one a minute, loads in about a second. Your choices are kept in `~/.local/state/thirsty/choices.json` (or under `$XDG_STATE_HOME`), unless you give `--choices`.

| Key | |
|-|-|
| ↑ ↓ | Select a pot |
| `r` | Enter your return time: `3d`, `1w 12h`, `18:00`, `fri 18:00`, `tomorrow` or `2027-01-12` |
| `w` | Switch between the pots and the watering list |
| `+` `-` | Expect weather that's 5 °C warmer or cooler than the last day's |
| `d` | Choose the weight at which this pot is dry. Until then, it's where you usually water it |
| `x` | Say whether its latest gain in weight was water, or something like a cane |
| `f` | Forget this pot, if it was repotted or has gone |
| `q` | Quit |

In the chart, green is drying, blue a watering, magenta a sudden change and cyan a lift. Gray is the forecast, and red is where that reaches the dry point.

## Where it has to guess
A scale can't settle everything, so these get simple rules. Your word by `x` outranks them.

- **Run-off in the saucer.** The first sudden drop within 18 hours of the latest watering is emptied run-off if that watering showed no drainage, was the pot's first or went past its full weight, and added more than the drop. The watering then counts as having drained that much. So does a rise that was too heavy to pass for water, if it passes without the run-off.
  - Fruit that's picked before you empty the saucer, or after such a watering with no saucer, is taken for run-off. The pot then seems to hold less, or to be thirstier.
  - Run-off that's emptied late, in a second go, after a picking or a further top-up, or after a watering that also drained away, is taken for a picking. The pot then seems to hold too much, and may be left off the list when it's dry.
  - Run-off that's emptied just before a watering that doesn't drain is taken for a heft, and still counts as held.
  - Until the saucer is emptied, its water counts as held, or the whole watering shows as "put on".
- **Picking just before watering.** A sudden drop that hadn't steadied when a watering began is a picking, if that watering drains and settles short of the full weight by at least half of the drop. The picking weighs the drop or the shortfall, whichever is less. Otherwise the drop is taken for a heft, and ignored.
  - A heft is taken for a picking if the water then runs straight past dry compost, or if a bump makes a top-up look as if it drained. The pot then looks wetter than it is.
  - A picking is missed if the watering doesn't drain or is the pot's first, and may be if it outweighs the water. The pot then looks thirstier.
- **A light pot.** Until a pot has been seen to drain, a rise that drains is water if it leaves the pot at up to four times its weight. Otherwise water can at most double its full weight.
  - Something heavy that lands hard or is pressed down looks like a rise that drains, and is taken for water.
  - A first soaking shows as "put on" if it leaves the pot over four times as heavy, or over twice with all of its run-off in the saucer. Press `x` once.
  - If the saucer weighs more than the dry pot, lifting the pot off it can show as a picking, and a long spell away makes it seem to dry more slowly. Lift both together.
- **Fruit that's picked while the pot is draining** counts as drainage. Where a picking can't be told from lost water, the pot may look that much thirstier, for up to three soakings.
- **A cane** may pass for water, and make its pot look wetter, until you correct it.

## What's proved
- **Lifting.** While a scale reads 20 g or less, or under half of what its pot weighed (now, and before its last gain), and at the reading when the pot comes back, nothing is added to the plant's use or its drying rates. No later measurement of drying reaches back across the lift.
- **Drainage.** After a jump in weight that is beyond the scale's noise, nothing counts as use or drying for at least an hour. Noticing a slow drip, and when a longer flow has died down, is only tested.
- **The amount.** It's never more than the pot has gained from one watering, from its lowest reading just before it to its weight at least an hour after it, nor more than the room that the pot is reckoned to have.
- **Run-off.** When a drop is taken for run-off, what the pot holds goes back to what it was before that watering, or to no more than that watering's gain less the run-off. Recognizing the drop is only tested, as is keeping track of the earlier weights that this and the amount rest on.
- **Picking.** A drop that's judged too fast for drying isn't counted as use. When it has steadied and isn't taken for run-off, the full weight moves by as much, less the drying expected meanwhile. A picking just before a watering is never reckoned at more than the drop or the shortfall, and needs drainage.
- **The list.** A pot is marked for watering exactly if the forecast takes it to its dry point by your return, and an amount that's offered as enough is enough by that forecast. A pot is never marked as lasting if it's off its scale, silent for over six hours, or not yet learned.

## What's only tested
Telling a real change from noise, a watering from a cane, and a picking from fast drying, a heft or run-off are judgments. They, the learned weights and rates, and the forecast are tested against a simulated pot whose true water is known, and haven't met a real scale. Reading the file, return times, saving (with a failing disk, a power cut and two panels at once) and the screens are tested too. The limits in package.stet, which are enforced as it runs, let it write only its choices.
