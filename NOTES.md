# Notes

## Open questions
- **Should a fill with no room be called impossible when one typo would also explain it?** The spec
  says a typo must never make good purchases look guilty, so it isn't. It's still flagged with its
  figures, as UNCLEAR or as an ODD READING. So a vehicle's latest purchase is never called
  impossible for lack of room, unless the reading before it was the mistyped one.
- **Which purchase is to blame when several together overflow the tank?** The figures can't say. The
  flag goes on the first that doesn't fit, and shows where the run began.
- **Is driving too far on the fuel bought an exception?** The spec's two reasons don't include it,
  and the driver may have paid cash. It only casts doubt on readings, and never on a purchase.

## Rules that must always hold
1. One mistyped odometer reading never gets a good purchase called impossible.
2. A purchase is called impossible only if no starting fuel level could explain it.
3. Every purchase that's bigger than the tank is reported, and no overflow goes unmentioned.
4. When a reading's neighbors agree with each other and not with it, it's the one singled out.
5. Fuel bought with a mistyped reading still counts.
6. Every flag shows the figures behind it.
