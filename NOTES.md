# Notes

## Rules that must always hold
1. Where one mistyped odometer reading is the only fault, no purchase is called impossible. That covers a
   typo on every row of a fill, if those rows are joined.
2. A purchase is called impossible only if no starting fuel level could explain it, and too soon only if no
   driving within reach could either.
3. Every purchase that's bigger than the tank is reported, and no overflow goes unmentioned.
4. Where a mistyped reading is the only fault, and its neighbors agree with each other and not with
   it, it's the one singled out.
5. Fuel bought with a mistyped reading still counts.
6. Every flag shows the figures behind it.
7. No purchase is called impossible for lack of room if it would fit without one earlier purchase
   whose reading was set aside: blank, unusable, or marked as odd or as maybe mistyped, even
   if only by a later flag. This doesn't excuse a purchase that's too soon.
8. Lack of room less than an hour after the previous purchase is never just an ODD READING, even if
   it only shows by a reading that was set aside.
9. Whatever is typed for the odometer, if it leaves the distance unknown, two purchases in a row that
   make more than a tankful within an hour get an IMPOSSIBLE or UNCLEAR flag that names at least one.
10. For a vehicle with no top speed, times alone never make a purchase impossible, apart from saying which
    rows are one visit. No reading comes too fast, and neither the slack nor another vehicle's top speed
    changes its flags.
11. Adding a blank line to a file changes nothing in the report but line numbers. Nor does reversing the
    rows of a newest-first file change its flags.
12. Nothing typed for the odometer changes which purchases are too soon.
13. The quantity on a row that isn't fuel never changes the report.
14. Readings of 0 never make a purchase impossible in an otherwise honest history.

Rules 1, 2 and 4 take the top speed and the slack as true. In rules 1 and 4, a reading is still one
reading when its visit's rows that aren't fuel repeat it. In rule 8, a visit with no fuel counts as a
purchase, and a purchase that's too soon doesn't. In rule 9, the two are fuel, whatever else was bought
between them. Rows that are joined are one purchase, except that being too soon goes by rows.

## Other rules
- Rows are one visit if they have the same vehicle, moment and reading, however those are written.
  Unusable readings have to be typed alike, even `0` and `0.0`. Another reading at the same time is
  another visit.
- A joined purchase has the line, time and reading of the row that's taken first, which is the bottom one in
  a newest-first file. It counts as one in "(N more)". NOT CHECKED joins nothing, since the tank is unknown.
- A row that's too soon doesn't part its visit's other rows of fuel, and isn't in their total. Its flag
  shows and counts that whole total, even if some of it is listed after the row.
- A row that only repeats its visit's reading is in no flag's table or "(N more)", except for NOT CHECKED.
- A visit whose fuel all came too soon is a visit with no fuel, so its other products still give its reading.
- The summary's count of rows that aren't fuel has thousands separators, like its count of purchases.
- If `--not-fuel` is given twice, the last list is used.
- A second swipe across a jump gets the usual "One of those two readings is already in doubt", though a
  jump marks neither.
- A flag for a purchase that's too soon shows the run that's most over before rounding, and the shortest
  if tied. It marks no reading, and goes at its purchase's place. The summary counts it as impossible,
  and still counts the purchase.
- Minutes, reach and the fuel that a reach burns are each worked out exactly, and only then rounded up
  to a thousandth. So the fuel comes from the exact reach, and not from the one that's shown.
- Times with an offset are read to the microsecond, and those with none to the millisecond.
- Two readings that are both out of range and out of reach get the sentence about full tanks.
- Lack of room that one typo would explain is UNCLEAR, and not an ODD READING, if the readings on either
  side of that typo are out of each other's reach.
- "ODD READING, line 4: mistyped, or else line 6 had no room" is listed at line 6's place.
- A fill with no room that one typo would explain isn't impossible. It's flagged with its figures, as
  UNCLEAR or as an ODD READING, as a vehicle's latest purchase usually is.
- When several purchases together overflow the tank, the flag goes on the first that doesn't fit, and
  shows where the run began.
- Driving far on little fuel isn't an exception. The best economy is only used to doubt readings that
  are more than a full tank's range apart.
- When a reading is tried as a typo, no limit is assumed on the distance driven on other fuel. With
  readings of 10000, 1005 and 10100, the first could be the only typo, so lack of room there is
  UNCLEAR, and not IMPOSSIBLE.
- A second swipe that only a set-aside reading shows is UNCLEAR, and its fuel still counts. Its run
  doesn't reach back past two readings that are out of order or range, or past an earlier lack of room.
  It does reach back past two that only came too fast, even if they make a jump. It also reaches past any
  reading of a visit with no fuel, to a fuel purchase within the hour that alone leaves it no room.
- A flag that marks a row that's over the tank leaves out "The fuel bought with a marked reading still
  counts", even if it marks others too. A flag for lack of room keeps its own "still counts", which is about
  the purchase that had no room.
- A flag for more than a tankful within an hour names the earlier purchase first, and lists just the
  two, unmarked. Their fuel still counts, and each pair is judged alone. It comes after
  the later purchase's other flags.
- A purchase that's impossible for lack of room by the readings is *refused*. Its fuel no longer takes room
  from later purchases, but it still counts toward their being too soon, and its reading is still used.
- A reading next to one that was singled out is taken as right. The exception is when that one is in
  order with the other readings within two rows of it, since other fuel could then make it true.
- A purchase that would fit without the previous one that had no room, where that was put down to a
  typo, is UNCLEAR along with that one. Failing that, one that rule 7 covers is UNCLEAR along with the
  latest set-aside purchase that would do. Either way, only the earlier one's fuel counts from then on,
  and its reading keeps its own flag.
- A purchase that was let off as a typo shares the blame only for the next lack of room, unless its own
  reading is set aside.
- A new purchase can turn an earlier IMPOSSIBLE into an UNCLEAR, if its flag marks an earlier reading.
- One or two stray readings in a row are typos. Three that agree with each other are usually a jump, and
  so are two at either end of a history. After a small setback they may not be, since the readings soon
  pass the old ones, and a typo or two can explain that.
- Purchases on either side of a jump are checked separately, apart from a second swipe across one that
  only came too fast, or that comes from the reading of a visit with no fuel.
- Vehicle names match whatever their case or surrounding spaces. The report goes by name.
- Every row counts toward whether the file is newest first, even if it isn't fuel, is too soon or is for an
  unlisted vehicle. Such a vehicle's name is shown as on its top row, whichever way the file runs.
- A flag lists its lines and rows oldest first, so in a newest-first file their numbers go down.
- If only a wash's reading shows a second swipe, the flag's "no room for this purchase" names the wash.
- Every time needs a time of day. Either all of a file's times have a UTC offset, or none does.
- A line inside a quoted cell is part of that cell, even if it looks blank.
- A bad row stops the run, with its line and no report. That includes a negative quantity of fuel (a refund)
  and a vehicle that's listed twice. A bad odometer cell doesn't: it's flagged.
- A tank is at most 1,000,000 and an economy at most 10,000. A reading above 10^12 is unreadable.
- A time or a reading that's wider than 40 columns is cut short in the report.
- The tolerance and the fuel burned are rounded up to a thousandth, in the driver's favor.
