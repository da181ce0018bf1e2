# fuelcheck

Tells a fleet manager which fuel card purchases deserve a phone call. It flags fills that exceed the
tank, or that the vehicle hadn't traveled far enough to make room for. A mistyped odometer reading
is set aside without blaming the purchases around it, and its fuel still counts.

    stet build -o tmp/fuelcheck
    tmp/fuelcheck example/vehicles.csv example/purchases.csv

That finds a mistyped reading for Van 1, and this for Van 2:

    IMPOSSIBLE, line 6: not driven far enough to make room
      The purchases from line 5 through line 6 come to 44.5 gal.
      From line 5 to line 6 is 15 mi, which burns at most 1 gal at 15 mpg.
      Even from empty there was room for 26.25 + 1 = 27.25 gal, so that's 17.25 gal too much.
      No single mistyped reading explains this.
        line  time               gal  odometer
           5  2026-03-07 12:05  23.5     17410
           6  2026-03-07 12:40    21     17425

- `--tolerance PERCENT` is how much more than its stated size a tank may take. It's 5 by default.
- `--top-speed SPEED` is the fastest that any vehicle goes, from 1 to 500 mph or km/h. There's none by
  default.
- `--clock-slack MINUTES` allows for the pumps' clocks, from 0 to 1440. It's 15 by default. Use 75 for
  local times that cross a time zone or a clock change, and 1440 where a day's purchases all have one
  time.
- `--not-fuel NAMES` lists the products that never go in the tank, with commas, like
  `--not-fuel "DEF,reefer,car wash"`. No name may be empty. There are none by default.
- `--metric` labels the figures as liters and kilometers. Nothing is converted.
- It exits with 0 if there's nothing to flag, 1 if there is, and 2 if it couldn't do the check.

## The files
Both are UTF-8 CSV with a header. Columns can be in any order, and others are ignored. Ignored columns may
share a name, but one that's used stops the run if it's there twice. Numbers have up to three decimals, and
no thousands separators. A line with nothing but spaces, tabs and commas is skipped, before or after the
header, and still counts in the line numbers.

| File | Columns |
|-|-|
| Vehicles | `vehicle`, `tank`, `min_economy`, `max_economy`. Economy is mpg or km/L, never L/100 km. An optional `top_speed`, a whole number, overrides `--top-speed` unless the cell is blank. |
| Purchases, in any order | `vehicle`, `time`, `quantity`, `odometer`. A time is like `2026-03-01 14:30` or `2026-03-01T14:30:00-05:00`. Seconds are optional, with or without an offset. `--not-fuel` needs a `product` column too, which is otherwise ignored. |

A reading of zero, however it's written, is unusable, like a blank, and tables show it as typed. So a
true reading of 0 is flagged. Any other figure is taken as a reading, so a made-up one that keeps being
typed, like 1 or 999999, can still get a good purchase called IMPOSSIBLE.

Each row's time is compared with that of the same vehicle's row above it. If, over the whole file, more go
back than forward, the file is *newest first*, and purchases with the same time are taken from the bottom up.
Otherwise they keep the file's order. So equal times must be listed in the same direction as the rest of the
file, and oldest first if nothing shows a direction, as in a file of one day with one time.

## The flags
| Flag | What it means |
|-|-|
| IMPOSSIBLE | The purchase is bigger than the tank, or came too soon. Or it had no room, even from an empty tank at the worst economy, and neither a single typo nor one earlier purchase with a set-aside reading explains that. Call about these first, and about the purchases listed with them. |
| UNCLEAR | Something is wrong, and there are several equally good explanations: either of two readings, a reading or a purchase, or either of two purchases. All are shown. Or two purchases make more than a tankful within an hour, as below. |
| ODD READING | This reading doesn't fit the ones around it, or isn't a usable number. If it might instead be a purchase with no room, the flag says so. |
| ODOMETER JUMP | The readings leap and carry on from there, as with a new odometer or missing purchases. |
| NOT CHECKED | The vehicle isn't in the vehicles file. |

A bad purchase that just fits, or whose wrong reading looks ordinary, can still show up at a later
one. The flag then falls on a good purchase, so look at the whole run that it lists.

The fuel of a purchase that's bigger than the tank never counts against others. Its row ends with
`(over the tank, not counted)` if it's marked, or in a table of purchases that are added up.

A tie between readings is only weighed by the purchases next to them, and not by longer runs. So an
UNCLEAR flag can mark a good reading beside the typo.

Two purchases in a row are UNCLEAR, as "more than a tankful within an hour", if they're less than an
hour apart, exceed the tank plus the tolerance together though neither does alone, and have readings
that give no distance: one is blank or unusable, or the later goes back, or is more than a full
tank's range or their reach on. That flag is left out if an IMPOSSIBLE or UNCLEAR flag for lack of room
already names the later one in its headline, or if the earlier one had no room and its fuel no longer
counts.

## A fill in several rows
Rows with the same vehicle, time and reading are one *visit*. A visit's rows of fuel that follow one another
are joined into one purchase of their total, at the first one's line, if that total is within the tank plus
the tolerance. So a typo that's on each of them is still one typo. If the total is more, they all stay
separate, and are checked like any second swipe. Which rows are too soon is decided first.

A table shows such a purchase as one row, ending with `(total of lines 4, 5)`. The summary counts every row.

## With a top speed
The *reach* between two purchases is the distance at top speed, in the time between them plus the slack.

- **A purchase is too soon,** and IMPOSSIBLE, if the fuel from some earlier purchase through it exceeds
  the tank plus the tolerance, plus what their reach burns at the worst economy. This check comes first,
  goes in order of time and ignores readings. Every other flag is what it would be if that row were a
  blank line, though it counts toward the file's direction. A purchase that's bigger than the tank is
  never too soon, and its fuel doesn't count.
- **Two readings disagree** if the later is more than their reach on, as they do if they're more than a
  tank's range apart. But a second swipe that has no room even by the typed distance stays UNCLEAR.

## With `--not-fuel`
A row isn't fuel if its whole `product` cell is one of the names, whatever the case or surrounding spaces.
Every other row is fuel, even if its product is blank.

- **Its quantity is never read,** so it may be blank, negative or a word. Its vehicle and time must still
  be good. A flag's table shows the quantity as `not fuel`, and the summary counts such rows:
  `7 purchases (3 not fuel) for 1 vehicle.`
- **A visit's reading counts once.** A row that isn't fuel is left out of the checks if its visit has fuel, or
  an earlier row. So a typo that's repeated for DEF and reefer fuel is still one typo.
- **A visit with no fuel still gives a reading,** which is checked and used like that of a purchase of 0 gal.
- **It can't hide a second swipe.** Two fuel purchases are still "in a row" with a car wash between them.
  They have a distance if their own readings give one, or if each step by way of the wash does.

## What's proved and what's tested
The proofs cover any vehicle, tolerance and history, whenever the check finishes. They take three things
for granted, and an honest purchase can be called IMPOSSIBLE where one isn't so:
- **The purchases happened in the order of their times,** and where times are equal, they're listed in the
  same direction as the rest of the file.
- **Each purchase that's checked has a reading of its own.** A typo counts as two if it's on two rows of fuel
  that aren't joined: a minute apart, with other fuel or another usable reading between them, or at a visit of
  more than a tankful. So it does if it's on a wash that's rung up a minute later.
- **The vehicle never does worse than its worst economy,** even when it idles.

Below, a purchase is *good* if it all went in the tank. A *run* is the purchases from one through a later
one. Its fuel *fits* if an empty tank, plus what the worst economy burns, has room for it. A reading is *set
aside* if it's flagged as unusable, odd or maybe mistyped.

**The right purchases are too soon.**
- A purchase is too soon in exactly the cases given above. The run that's chosen for its flag is the one
  that's most over, and the shortest if tied.
- Nothing typed for the odometer changes which purchases are too soon.
- No starting level and no driving within reach explains such a run, whatever other purchases were bad.
- If the purchases are good and the vehicle stayed within reach, none is too soon. Nor is any if the
  vehicle has no top speed.
- The other checks run as if the purchases that are too soon weren't there.

**A row that isn't fuel never repeats its visit's reading.**
- Such a row is left out exactly when its visit has an earlier row, or fuel that isn't too soon. That loses
  no fuel, and no visit's reading.
- With no `--not-fuel` names, every row is read as fuel. If every row is fuel, none is left out.

**A typo on a fill's rows is one typo.** This is about the rows that remain, once those two kinds are left out.
- If those rows are good, and every usable reading is right, apart from that of one row or of the rows of one
  fill, then nothing is IMPOSSIBLE for lack of room. A fill is a visit's rows of fuel that follow one another,
  if their total is within the tank plus the tolerance.
- Each purchase is one row as it was, or the total of some of a visit's rows of fuel that follow one another,
  at the first one's line. Such a total is never bigger than the tank plus the tolerance.
- Joining rows doesn't change the total of the fuel that counts, or which rows are too soon, and keeps every
  row that's bigger than the tank.

The next three lists are about the purchases that remain, once each fill's rows are joined too.

**Nobody is blamed without cause.**
- A purchase is flagged as bigger than the tank exactly when it exceeds the tank plus the tolerance.
- No starting level explains a run that's flagged for lack of room, however many typos and bad
  purchases there are. One of its two readings is wrong, or it has a purchase that didn't all go in
  the tank, and that no other flag took out.
- If the purchases are good and one reading is wrong, by any amount, any lack of room is put down to
  that reading, alone or as one of two, and so isn't IMPOSSIBLE. That holds however far the vehicle
  went on other fuel. If there are bad purchases, it holds of those before the first bad one, apart from
  the one just before it.
- The typo can still get good purchases flagged as a second swipe, if they're under an hour apart. That
  flag is always UNCLEAR, and marks no reading.
- No purchase is IMPOSSIBLE for lack of room if it would fit without one earlier purchase whose
  reading is set aside.
- None of these purchases is flagged if the purchases are good, and each reading is right, and is within a
  tank's range and within reach of the one before.

**No overflow is missed, or let off without cause.**
- Between any two readings that aren't flagged, with no jump between them, all the fuel fits, apart
  from purchases that are flagged as not fitting.
- A jump is only found where two undisputed readings disagree, with none but set-aside ones between them.
- Fuel that was bought with a mistyped or blank reading counts, there and in a flagged run.
- Lack of room is only put down to a reading at one end of its run, and only if the purchase fits
  when any unflagged reading on that side takes its place, short of a jump.
- The blame is only shared with a purchase that's in doubt, and only if the flagged one then fits, in
  the run shown and in each shorter one that begins at an unflagged reading.
- Lack of room that's found less than an hour after the previous purchase is never put down to just
  an odd reading.
- If two fuel purchases in a row are under an hour apart, and don't fit between their own readings, which
  are in order and in range, then one is IMPOSSIBLE or UNCLEAR, even if a reading is set aside or
  out of reach, and whatever else was bought between them.
- If two fuel purchases in a row make more than a tankful within an hour, and the readings give no
  distance between them, then an IMPOSSIBLE or UNCLEAR flag names at least one of them. They get the flag
  for that in exactly the cases given above.

Those last two rules are what's proved of "It can't hide a second swipe", and they only cover pairs. With
no top speed, lack of room can still be missed if it takes three swipes and a reading is set aside, if a
fuel row of 0 gal parts the two, or if their readings, or a wash's, show miles that weren't driven.

**The right reading is singled out.** Here, two readings that are out of reach count as out of range.
- A reading is singled out if it's out of order or range with both its neighbors, or with the nearest
  two on one side, while the others, up to three on each side, follow on from each other. Its
  neighbors aren't flagged as out of order or range.
- A reading isn't flagged as out of order or range if it, and the two on each side, follow on from each other.
- A reading is flagged as unusable exactly when it was read as unusable.

**The report says what was found.**
- Every vehicle's purchases are checked in order of time, with its own tank, the chosen tolerance and
  slack, and its own top speed or else the chosen one. Each finding gets one flag, which begins with the
  right label and lines. An unlisted vehicle gets NOT CHECKED.
- That report is what's printed. The exit code is then 1 if it has a flag, and 0 if it has none. If a
  file can't be used or the report can't be written, it's 2.

**Only tested,** much of it on generated vehicles and histories, against a plain simulation of the
tank and sums that are done separately:
- reading the files: that good ones are accepted and bad ones refused, that each row becomes the right
  vehicle or the right vehicle's purchase, and that a blank line changes only line numbers
- that every way of writing zero is read as unusable, so that zeros get the same flags as blanks
- which files are newest first, and that their purchases are taken in the same order as their rows in reverse
- that all of a fill's rows are joined, and where the run for a purchase that's too soon then begins
- which rows `--not-fuel` matches, that their quantities never change the report, and that without it the
  products don't either
- that a visit with no fuel is otherwise like a purchase of 0 gal, and that the run for a purchase that's too
  soon never begins at a row that's left out
- all of a flag after its label and lines, including its figures and marked rows, and the headings
  and the summary
- the order of a vehicle's flags, and that with no top speed, the gaps between visits never change what's
  IMPOSSIBLE and the slack changes nothing
- a second swipe that only shows in a run of three or more with a set-aside reading
- ties between readings, typos within three readings of each other, and where a jump falls
- who is blamed when there are several typos, or from just before a bad purchase on. A typo can get a
  good purchase called impossible if there's another typo or a bad purchase in or next to its run.
- whether lack of room that a typo would explain is UNCLEAR or an ODD READING, apart from the hour,
  and which earlier purchase is named when several could share the blame
- that the check finishes, without a panic, and in good time on 200,000 purchases

Indexes, overflow and the order of a run's positions are checked at run time, wherever the compiler
hasn't ruled a fault out. A failed check ends the program with 101.

The claims are at the top of `screen` in src/screening.stet, `without_repeats` in src/visits.stet,
`with_fills_joined` in src/fills.stet, `audit` and `all_findings` in src/audit.stet, `read_cards` in
src/input.stet, `report` in src/report.stet, and `run` and `main` in src/main.stet, and in the public lemmas
of src/proofs/screening.stet.
