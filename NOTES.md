# Notes

## Open questions
- **Whose flag is "ODD READING, line 4: mistyped, or else line 6 had no room"?** It's taken to be
  line 6's, where it's listed. So a flag for more than a tankful on lines 3 and 4 comes before it. Only
  the order depends on this.

## Rules that must always hold
1. Where one mistyped odometer reading is the only fault, no purchase is called impossible.
2. A purchase is called impossible only if no starting fuel level could explain it.
3. Every purchase that's bigger than the tank is reported, and no overflow goes unmentioned.
4. Where a mistyped reading is the only fault, and its neighbors agree with each other and not with
   it, it's the one singled out.
5. Fuel bought with a mistyped reading still counts.
6. Every flag shows the figures behind it.
7. No purchase is called impossible for lack of room if it would fit without one earlier purchase
   whose reading was set aside: blank, unusable, or marked as odd or as maybe mistyped, even
   if only by a later flag.
8. Lack of room less than an hour after the previous purchase is never just an ODD READING, even if
   it only shows by a reading that was set aside.
9. Whatever is typed for the odometer, if it leaves the distance unknown, two purchases in a row that
   make more than a tankful within an hour get an IMPOSSIBLE or UNCLEAR flag that names at least one.
10. Times alone never make a purchase impossible.
11. Adding a blank line to a file changes nothing in the report but line numbers.

## Other rules
- A fill with no room that one typo would explain isn't impossible. It's flagged with its figures, as
  UNCLEAR or as an ODD READING, as a vehicle's latest purchase usually is.
- When several purchases together overflow the tank, the flag goes on the first that doesn't fit, and
  shows where the run began.
- Driving far on little fuel isn't an exception. The best economy is only used to doubt readings that
  are more than a full tank's range apart.
- No limit is assumed on the distance driven on other fuel. With readings of 10000, 1005 and 10100, the
  first could be the only typo, so lack of room there is UNCLEAR, and not IMPOSSIBLE.
- A second swipe that only a set-aside reading shows is UNCLEAR, and its fuel still counts. Its run
  doesn't reach back past two readings that disagree, or past an earlier lack of room.
- A flag for more than a tankful within an hour names the earlier purchase first, and lists just the
  two, unmarked. Their fuel still counts, no other flag changes, and each pair is judged alone. It comes
  after the later purchase's other flags.
- An impossible purchase's fuel isn't counted against later purchases, but its reading is still used.
- A reading next to one that was singled out is taken as right. The exception is when that one is in
  order with the other readings within two rows of it, since other fuel could then make it true.
- A purchase that would fit without the previous one that had no room, where that was put down to a
  typo, is UNCLEAR along with that one. Failing that, one that rule 7 covers is UNCLEAR along with the
  latest set-aside purchase that would do. Either way, only the earlier one's fuel counts from then on,
  and its reading keeps its own flag.
- A purchase that was let off as a typo shares the blame only for the next lack of room, unless its own
  reading is set aside.
- A new purchase can turn an earlier IMPOSSIBLE into an UNCLEAR, if its flag marks an earlier reading.
- One or two stray readings in a row are typos. Three that agree with each other are a jump, and so
  are two at either end of a history.
- Purchases on either side of a jump are checked separately.
- Vehicle names match whatever their case or surrounding spaces. The report goes by name.
- Purchases with the same time keep the file's order. A repeated row is two purchases.
- Every time needs a time of day. Either all of a file's times have a UTC offset, or none does.
- A line inside a quoted cell is part of that cell, even if it looks blank.
- A bad row stops the run, with its line and no report. That includes a negative quantity (a refund)
  and a vehicle that's listed twice. A bad odometer cell doesn't: it's flagged.
- A tank is at most 1,000,000 and an economy at most 10,000. A reading above 10^12 is unreadable.
- A time or a reading that's wider than 40 columns is cut short in the report.
- The tolerance and the fuel burned are rounded up to a thousandth, in the driver's favor.
