# Notes

There are no open questions.

## Rules that must always hold
1. Where one mistyped odometer reading is the only fault, no purchase is called impossible. That covers a
   typo on every row of a fill, if those rows are joined.
2. A purchase is called impossible only if no starting fuel level could explain it, and too soon only if no
   driving within reach could either.
3. Every purchase that's bigger than the tank is reported, and no overflow goes unmentioned.
4. Where a mistyped reading is the only fault, and its neighbors agree with each other and not with
   it, it's the one singled out.
5. Fuel bought with a mistyped reading still counts.
6. Every flag shows the figures behind it.
7. No purchase is called impossible for lack of room if it would fit without one earlier purchase
   whose reading was set aside: blank, unusable, or marked as odd or as maybe mistyped, even
   if only by a later flag. This doesn't excuse a purchase that's too soon.
8. Lack of room less than an hour after the previous purchase is never just an ODD READING, even if
   it only shows by a reading that was set aside.
9. Whatever is typed for the odometer, if it leaves the distance unknown, two purchases in a row that
   make more than a tankful within an hour get an IMPOSSIBLE or UNCLEAR flag that names at least one.
10. For a vehicle with no top speed, times alone never make a purchase impossible, apart from saying which
    rows are one visit. No reading comes too fast, and neither the slack nor another vehicle's top speed
    changes its flags.
11. Adding a blank line to a file changes nothing in the report but line numbers. Nor does reversing the
    rows of a newest-first file change its flags.
12. Nothing typed for the odometer changes which purchases are too soon.
13. The quantity on a row that isn't fuel never changes the report.
14. Readings of 0 never make a purchase impossible in an otherwise honest history.

Rules 1, 2 and 4 take the top speed and the slack as true. In rules 1 and 4, a reading is still one
reading when its visit's rows that aren't fuel repeat it. In rule 8, a visit with no fuel counts as a
purchase, and a purchase that's too soon doesn't. In rule 9, the two are fuel, whatever else was bought
between them. Rows that are joined are one purchase, except that being too soon goes by rows.

## Other rules

### The files
- A bad row stops the run, with its line and no report. That includes a negative quantity of fuel (a refund)
  and a vehicle that's listed twice. A bad odometer cell doesn't: it's flagged, and shown as typed.
- Ignored columns may share a name, but one that's used stops the run if it's there twice.
- A line is blank if it has nothing but spaces, tabs and commas, even before the header. It still counts in the
  line numbers. A line inside a quoted cell is part of that cell, even if it looks blank.
- Vehicle names match whatever their case or surrounding spaces. The report goes by name.
- Every time needs a time of day, but not seconds. Either all of a file's times have a UTC offset, or none does.
- Times with an offset are read to the microsecond, and those with none to the millisecond.
- Each row's time is compared with that of the same vehicle's row above it. If more go back than forward, over
  the whole file, it's *newest first*, and equal times are taken from the bottom up. Otherwise they keep the
  file's order. Every row counts, even if it isn't fuel, is too soon or is for an unlisted vehicle.

### Top speeds
- The *reach* between two purchases is the distance at top speed, in the time between them plus the slack.
- A purchase is too soon if the fuel from some earlier purchase through it exceeds a tankful, plus what their
  reach burns at the worst economy. This check comes first, and goes in order of time. Every other flag is what
  it would be if that row were a blank line.
- A purchase that's bigger than the tank is never too soon, and its fuel never counts against others.
- Two readings disagree if the later is more than their reach on, as they do if it goes back or is more than a
  tank's range on. If they're both out of range and out of reach, they get the sentence about full tanks.
- Minutes, reach and the fuel that a reach burns are each worked out exactly, and only then rounded up
  to a thousandth. So the fuel comes from the exact reach, and not from the one that's shown.

### Products that aren't fuel
- A row isn't fuel if its whole `product` cell is one of the names, whatever the case or surrounding spaces.
  Every other row is fuel, even if its product is blank. No name may be empty.
- Such a row's quantity may be blank, negative or a word, but its vehicle and time must be good.
- It's left out of the checks if its visit has fuel, or an earlier row. It's then in no flag's table or
  "(N more)", except for NOT CHECKED.
- A visit with no fuel, or whose fuel all came too soon, still gives a reading. That's checked and used like the
  reading of a purchase of 0 gal.

### Visits and fills
- A visit's moment and reading may be written in any way, but unusable readings have to be typed alike, even
  `0` and `0.0`. Another reading at the same time is another visit.
- A joined purchase has the line, time and reading of the row that's taken first, which is the bottom one in
  a newest-first file. It counts as one in "(N more)". NOT CHECKED joins nothing, since the tank is unknown.
- A wash with the fill's own reading, or with no usable one, doesn't part its rows.
- A row that's too soon doesn't part its visit's other rows of fuel, and isn't in their total. Its flag
  shows and counts that whole total, even if some of it is listed after the row.

### Readings
- One or two stray readings in a row are typos. Three that agree with each other are usually a jump, and
  so are two at either end of a history. After a small setback they may not be, since the readings soon
  pass the old ones, and a typo or two can explain that.
- A reading next to one that was singled out is taken as right. The exception is when that one is in
  order with the other readings within two rows of it, since other fuel could then make it true.
- Driving far on little fuel isn't an exception. The best economy is only used to doubt readings that
  are more than a full tank's range apart.
- Purchases on either side of a jump are checked separately, apart from a second swipe across one that
  only came too fast, or that comes from the reading of a visit with no fuel.

### Lack of room
- The tolerance and the fuel burned are rounded up to a thousandth, in the driver's favor.
- When several purchases together overflow the tank, the flag goes on the first that doesn't fit, and
  shows where the run began.
- A fill with no room that one typo would explain is flagged with its figures, as UNCLEAR or as an ODD READING,
  as a vehicle's latest purchase usually is. It's UNCLEAR if the readings on either side of that typo are out of
  each other's reach.
- When a reading is tried as a typo, no limit is assumed on the distance driven on other fuel. With
  readings of 10000, 1005 and 10100, the first could be the only typo, so lack of room there is
  UNCLEAR, and not IMPOSSIBLE.
- If no typo makes room for a purchase, its fuel is *refused*. That fuel no longer takes room from later
  purchases by the readings, but it still counts toward their being too soon. Its reading is still used.
- A purchase that would fit without the previous one that had no room, where that was put down to a
  typo, is UNCLEAR along with that one. Failing that, one that rule 7 covers is UNCLEAR along with the
  latest set-aside purchase that would do. Either way, only the earlier one's fuel counts from then on,
  and its reading keeps its own flag.
- A purchase that was let off as a typo shares the blame only for the next lack of room, unless its own
  reading is set aside.
- A new purchase can turn an earlier IMPOSSIBLE into an UNCLEAR, if its flag marks an earlier reading.

### Second swipes
- A second swipe that only a set-aside reading shows is UNCLEAR, and its fuel still counts. Its run
  doesn't reach back past two readings that are out of order or range, or past an earlier lack of room.
  It does reach back past two that only came too fast, even if they make a jump. It also reaches past any
  reading of a visit with no fuel, to a fuel purchase within the hour that alone leaves it no room.
- A second swipe across a jump gets the usual "One of those two readings is already in doubt", though a
  jump marks neither.
- If only a wash's reading shows a second swipe, the flag's "no room for this purchase" names the wash.
- In rule 9, the distance is unknown if a reading is unusable, or the later goes back, or is more than a full
  tank's range or their reach on. But it's known if each step by way of a wash between them gives one.
- The flag for "more than a tankful within an hour" is left out if either purchase is over the tank, if an
  IMPOSSIBLE or UNCLEAR flag for lack of room already names the later in its headline, or if the earlier one's
  fuel was refused. Each pair is judged alone, and its fuel still counts.

### The report
- A flag lists its lines and rows oldest first, so in a newest-first file their numbers go down.
- An unlisted vehicle's name is shown as on its top row, whichever way the file runs.
- "ODD READING, line 4: mistyped, or else line 6 had no room" is listed at line 6's place.
- A flag for a purchase that's too soon shows the run that's most over before rounding, and the shortest
  if tied. It marks no reading, and goes at its purchase's place.
- A flag for more than a tankful within an hour lists just the two purchases, unmarked. It comes after the later
  one's other flags.
- A long run's table has its first row and the eight before its last, with "(N more)" for those it skips.
- A joined purchase is one row, ending with `(total of lines 4, 5)`. A row that isn't fuel has `not fuel` for
  its quantity.
- A row that's over the tank ends with `(over the tank, not counted)` if it's marked, or in a table of purchases
  that are added up. A flag that marks one leaves out "The fuel bought with a marked reading still counts", even
  if it marks others too. A flag for lack of room keeps its own "still counts", which is about the purchase
  that had no room.
- A time or a reading that's wider than 40 columns is cut short.
- The summary counts every row, with thousands separators, as in `7 purchases (3 not fuel) for 1 vehicle.` A
  purchase that's too soon is counted too, and its flag as impossible.
