# Reviews

## 8 January 2027, of a2ebb63
I ran the built program on a terminal and with `--plan`. I tried odd answers for `r` and `m`, large measures, coarse and noisy scales, choices made while a pot settles, long trips, and most of README.md's wrong guesses. I also tried files that were empty, doubled, piped, cut, removed or reached through a link, two panels at once, a restart, tiny screens, a plan across a clock change, a year of readings (0.7 s), and 1,200 files of wild readings. Nothing panicked, no choice was lost, and I found no fault in the measure.

The inputs are written as in TICKET.md: readings 5 minutes apart at 20 °C, with the last now. **Base** is 4,200…3,700, then three times over: soaked to 4,500 and on down to 3,700. **Tomato** is Base, soaked to 4,500 and on down to 4,200. It's dry at 3,700 g, and dries 12 g an hour.

### Bugs, worst first
**1. On a coarse scale, drying is taken for picking, and a dry pot is called full.**
- Input: Tomato, on down to 3,700, with a trip of `1d`, and any one of these:
  - (a) Every weight is rounded to 100 g, as a cheap bathroom scale gives it.
  - (b) Every weight is rounded to 20 g, but one reading of 4,400 after the last soaking is 4,401.
  - (c) Only the weights after Base are rounded to 20 g, as when the scale is replaced.
- Right: "Water now", or at least "Check by hand" (rule 5). README.md sets no limit on a scale's steps. Without its one odd reading, (b) gives "Water now, 800 ml, dry now".
- Seen: "No need to water" each time, with no doubt, and every step in the diary as "taken off". (a) shows 100% and "lasts over a year", (b) 87% and five days, and (c) 99% and six days. A 20 kg pot that holds 3 l does the same on 100 g steps, and its plan for `4d` says "No visits needed".

**2. Waterings during trips can stop a pot from learning how fast it dries.**
- Input: 4,500…4,440, soaked to 4,500 and on down to 3,700. Then ten times over: soaked to 4,500 and down to 3,702 by 3 g a reading. Then soaked once more, and down to 4,302 at that pace. A saved trip runs from 100 readings before the second soaking until a minute ago, as for a gardener who always enters a return time and then waters by the list. Type `3700` for `d`, and enter `1d`.
- Right: it's listed, since it has dried 36 g an hour for nine days and has 17 hours left. README.md says that a trip's waterings "teach everything else", and see rule 5. With no saved trip, the same file gives 35 g/h and "Water now, and find a helper".
- Seen: 16 g/h, dry in "1d 12h", and "No need to water".

**3. `--plan` prints "No visits needed" when it has read no pot at all.**
- Input: Tomato with a trip of `4d`, and `cat FILE | tmp/main /dev/stdin --choices CHOICES --plan`. Or give `<(cat FILE)`, an empty file such as a log that was just rotated, or one whose lines end in CR alone.
- Right: the file's plan, which has 290 ml now and a visit, or else an error. A pot that the panel can't judge is never called safe (rules 5 and 9). The screen says "No pots yet" for the same pipe.
- Seen: a whole sheet that says "No visits needed", nothing on standard error, and exit 0. With semicolons for commas, the sheet and the exit code are the same, though standard error counts the skipped lines.

**4. Top-ups within the scale's noise cancel out the drying.**
- Input: Tomato's weights and then 4,350…4,301 fourteen times over, which is a daily 50 ml. The readings are 30 minutes apart and rounded to 50 g. Enter `14d`.
- Right: it's listed, since it uses 2 g an hour and is dry in 12½ days without the top-ups. NOTES.md says that so small a change isn't noticed, but README.md doesn't give this as a limit on rule 5.
- Seen: 0.2 g/h, dry in "139d 10h", and "No need to water". A fine scale with random noise of 8 g also turns 2 g/h into 0.7, for the same daily top-ups.

**5. A dry point that's typed just after a change is moved by that change.**
- Input: Tomato, on down to 3,900. Then 4,100, 3,498…3,493, which is a hand that picks 400 g. Type `3300` for `d`. The readings go on 3,492…3,310. Enter `1d`.
- Right: "Dry 3,300 g (chosen)" and "Water now", with an hour left. It starts at the weight that was typed (NOTES.md), and nothing was taken off after that.
- Seen: "Dry 2,900 g (chosen)" and "No need to water", also after a restart. It's the same with no hand, if it's typed after the one reading 3,499. A stake does the opposite: after 3,900, 4,399…4,397, `x` `n` and `4200` for `d`, the dry point becomes 4,700 g within two hours.

### Gaps for the owner to decide
These follow the rules as they're written, and some were accepted in earlier tickets. I saw each one.

A pot that's dry, or will be before the return, is under "No need to water":
- **Run-off that's emptied after 20 hours.** 4,200…3,700, then three times over 4,900…4,660, 4,259…3,700. It "holds 1,188 ml", and has 33 hours left at its real dry point.
- **A can that stays 25 hours.** Tomato, on down to 4,100, then 4,799…4,500, 3,799…3,750. It shows 37 hours left, and has 4.
- **A cane that isn't corrected.** Tomato, on down to 3,800, then 4,299…4,250. It shows 45 hours left, and has 4.
- **A heft, and then water that runs past dry compost.** Base, 3,400, soaked to 4,200 and on down to 3,700. It shows a day left at its dry point.
- **A stuck scale that wobbles by 1 g.** After Tomato and three days of that, it shows over four days left. One that sticks on its first day "lasts over a year".

The advice is wrong in other ways:
- **A can is taken for run-off.** Base, then 4,520…4,490, 5,089…5,066, 4,465…4,440, which is a gentle watering and a 600 g can for two hours. The diary has the can put on and never taken off. Full is 5,091 g, and a trip of `1d` offers 650 ml to a pot with room for 70. README.md doesn't give this wrong guess.
- **A clogged pot's soaking can show as "put on".** After Base, it's soaked to 5,000, and 500 g of that drains over a day. Full becomes 5,730 g, and it's "dry now" at 4,003 g. README.md says only that such drainage counts as held.
- **Slow drainage counts as use, if the watering doesn't pass the weight before a picking.** Tomato, on down to 3,900, then 3,400, and 3,800 down to 3,600 by 8 g a reading. About 190 ml that drained is added to "Used", and the rate becomes 14 g/h. The claim on drainage leaves this case out, though rule 2 doesn't.
- **Warmer weather stops at the top band.** After a day at 36 °C, even +15 °C leaves the countdown as it was. After one at 31 °C, +15 °C is the same as +5 °C. The heading still says that it's warmer.
- **A pot that has gone dry is given all that it holds twice running.** On a Friday evening, Tomato with `12d` and `thu fri 18:00` gets 790 ml on Thursday and again on Friday, when it has used 290. The forecast counts water that a dry pot couldn't have lost.
- **A large measure lets a pot go dry.** Tomato with `8d` is under "Dry anyway" with a measure of 700 ml, and gets no visits with 800 ml. With 700, nothing on the sheet says that the measure is why. This is NOTES.md's second open question.
- **Long names can't be told apart on the watering list.** At 80 columns, "Tomato Gardener's Delight 1", "2" and "3" are each "Tomato Gardener'…", with 290 ml, 690 ml and nothing.
- **A wild first reading hides its pot.** After one reading of 65,535, all of Tomato is "off its scale". It's under "Check by hand", and needs `f`, which drops all its history.

## 8 January 2027, a second look, of b2be1b7
The code is as it was for the review above, so I looked where that didn't. I ran the built program on a terminal and with `--plan`. I tried missing and odd temperatures, scales that drift with the heat, a fan, misting, an answer to `x` that's followed by another change, and a wrong date among good lines. I also tried every pair of a soaking, a top-up, a picking, a heft, a bump, a cat, a short or long lift, a short or long silence and a stuck scale, 0, 20 and 120 minutes apart, with readings every 1, 5 and 30 minutes. Last came keys that are typed ahead or into a dialog, huge return times, a list that scrolls, and a plan for 100 pots, 90 days and 24 times a day (0.1 s). Nothing panicked or was slow.

The inputs are written as above. A **silence** of 400 readings is 33 hours with no lines.

### Bugs, worst first
**1. Lines with no temperature make the panel miss a heat wave that the other lines report.**
- Input: Base and one more such round, at 15 °C. Then at 32 °C: soaked to 4,500 and down to 3,702 by 3 g a reading, and soaked again and down to 4,302 at that pace. Enter `1d`. Leave the temperature out, as README.md allows, in either of these ways:
  - (a) It's only on the lines at :00, :15, :30 and :45, as from a thermometer that's read less often than the scale.
  - (b) It's on every line but those at :55.
- Right: it's listed, since it dries 36 g an hour and has 17 hours left. The forecast repeats the latest day's temperatures (NOTES.md), and every hour of that day was reported as 32 °C. See rule 5. With every temperature, it's "Water now, and find a helper".
- Seen: "No need to water", with no doubt and no skipped line. (a) shows "1d 8h" and "Dries 19 g/h, with no thermometer". (b) shows "1d 6h", though the same screen says that it dries "36 at 30-34°".

**2. After one low reading just before a silence, what dried in the silence is taken for a picking.**
- Input: Tomato, but only down to 4,400 after its last soaking. Then the one reading 4,000, which is a hand that hefts the pot as the scale goes off. Then a silence of 400 readings, and 3,998…3,720. Enter `1d`.
- Right: "Water now", with under two hours left. The drop never held, and the pot came back just as light as 33 hours of drying make it. What's lost in a silence "leaves it drier" (NOTES.md), and README.md gives no such limit on rule 5. With 4,399 for the 4,000, it's "Water now, 770 ml".
- Seen: "399 g taken off", "Dry 3,301 g", 52%, "1d 10h" and "No need to water". A night is enough: 4,300, a silence of 120 readings and 4,278…3,720 give "99 g taken off", and nearly 10 hours left.

**3. Saying that a stake wasn't water also applies to the watering that follows it.**
- Input: Tomato, on down to 3,800. Then 4,299…4,296, which is a 500 g stake. Press `x`, which asks about 496 g, and `n`. Then it's soaked to 5,000, and goes on down to 4,980. Enter `1d`.
- Right: 500 g was put on and about 700 ml kept, so it's full at about 5,000 g and needs nothing. The answer was about the 496 g, and the soaking came later and drained.
- Seen: "1,208 g put on", "Full 5,699 g", 8%, and "Water now, 720 ml" for a pot that has room for 20. If `3700` was typed for `d` before the stake, that becomes 4,908 g and not 4,200 g. It stays there after four more soakings and a restart, so the pot is "dry now" at 4,900 g.

**4. A silence or a lift soon after the first soaking takes what dried meanwhile off the full weight.**
- Input: 4,200…3,700, soaked to 4,500 and on down to 4,492, by when it has stopped draining. Then a silence of 400 readings, or 400 readings of 0. Then 4,091…3,700, and 4,500…4,400, which is a watering that doesn't drain. Enter `1d`.
- Right: it's full at about 4,490 g, holds about 790 ml, and lasts over two days. That's what it shows with 4,491…4,092 for the silence. What's lost in a silence or a lift leaves a pot drier, and isn't learned from (NOTES.md).
- Seen: the soaking "kept 391 ml", and the next watering is "801 g put on". It shows "Full 4,892 g · Dry 4,501 g", so it's "dry now" at any weight that it has ever settled at. It's offered 390 ml, and has room for 90. The lift gives nearly the same.

### Gaps for the owner to decide
These follow the rules as they're written. I saw each one.

A pot that's dry, or will be before the return, is under "No need to water":
- **One line with a wrong date.** Tomato, on down to 3,720, with the 600th line from the end dated two days late. NOTES.md says that the lines up to then are skipped, and the screen counts them. But those two days' drying also becomes "576 g taken off", and it shows two days left when it has under two hours.
- **Two files of readings share their choices, by the pots' names.** That's so unless each has its own `--choices`. After `3700` for Tomato's `d`, open a file whose Tomato is 5 kg heavier and at its dry point of 8,700 g. It shows "Dry 3,700 g (chosen)" and 17 days left.
- **Nothing is learned near a dry point that's chosen deep.** **Topped** is 4,488…4,213, and then four times over 4,500…4,213. After that, 4,500…4,140, and on down to 3,300 by 2 g a reading, with `3100` for `d` and a trip of `10h`. It has dried 24 g an hour for 35 hours and has 8 hours left, but shows 12 g/h and 16 hours.

Others:
- **The plan gives up on a pot that one earlier visit would save.** On a Friday at 19:30, take Topped and then 4,500…4,470, with `3700` for `d`, one `+` and `4d`. It holds 275 ml and will use 384 a day. The plan skips Saturday, and has it "Dry anyway" on Monday. With 275 ml on Saturday too, it would stay about 100 g above its dry point. This can happen when a chosen dry point is deeper than the pot has been seen to hold.
- **The selection jumps to another pot, until an arrow key has been pressed.** With TICKET.md's Tomato and Lemon, type `3000` for Tomato's `d`. The rows change places and Lemon is selected, so a second `d` to correct it, or `x` or `f`, is about Lemon. The dialog does name it.
- **An open panel doesn't follow its choices' file.** A second panel still says "No return time" after one is entered in the first. If the file is removed, the next save holds only the newest choice. The screen goes on showing the trip, the measure and the dry points, and doesn't say that they're no longer saved.
- **A failed thermometer can take the weights with it.** `nan` counts as missing, but a line with `-nan`, `inf`, `None`, `null` or `N/A` is skipped whole, and counted.
