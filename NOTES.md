# Notes

## Open questions
- **Should a fill with no room be called impossible when one typo would also explain it?** The spec
  says a typo must never make good purchases look guilty, so it isn't. It's still flagged with its
  figures, as UNCLEAR or as an ODD READING. So lack of room at a vehicle's latest purchase is usually
  UNCLEAR, until a later reading settles it.
- **Which purchase is to blame when several together overflow the tank?** The figures can't say. The
  flag goes on the first that doesn't fit, and shows where the run began.
- **Is driving too far on the fuel bought an exception?** The spec's two reasons don't include it,
  and the driver may have paid cash. So the best economy is only used to doubt readings that are
  more than a full tank's range apart.
- **Should times rule out a typo, as when two fills are minutes apart?** The spec gives no top speed,
  and pump clocks can be wrong, so times never make a purchase impossible.

## Rules that must always hold
1. One mistyped odometer reading never gets a good purchase called impossible.
2. A purchase is called impossible only if no starting fuel level could explain it.
3. Every purchase that's bigger than the tank is reported, and no overflow goes unmentioned.
4. When a reading's neighbors agree with each other and not with it, it's the one singled out.
5. Fuel bought with a mistyped reading still counts.
6. Every flag shows the figures behind it.

## Other rules
- An impossible purchase's fuel isn't counted against later purchases, but its reading is still used.
- A reading next to one that was singled out is taken as right.
- A purchase that would fit without an earlier one, whose own lack of room was put down to a typo, is
  UNCLEAR along with that one. Only the earlier one's fuel counts from then on.
- Lack of room among purchases less than an hour apart is never called just an ODD READING.
- One or two stray readings in a row are typos. Three that agree with each other are a jump, and so
  are two at either end of a history.
- Purchases on either side of a jump are checked separately.
- Vehicle names match whatever their case or surrounding spaces. The report goes by name.
- Purchases with the same time keep the file's order. A repeated row is two purchases.
- Every time needs a time of day. Either all of a file's times have a UTC offset, or none does.
- A bad row stops the run, with its line and no report. That includes a negative quantity (a refund)
  and a vehicle that's listed twice. A bad odometer cell doesn't: it's flagged.
- A tank is at most 1,000,000 and an economy at most 10,000. A reading above 10^12 is unreadable.
- The tolerance and the fuel burned are rounded up to a thousandth, in the driver's favor.
