# fuelcheck

fuelcheck tells a fleet manager which fuel card purchases deserve a phone call. It follows each vehicle's
history, and flags fills that are bigger than the tank, or that the vehicle hadn't traveled far enough to make
room for. A mistyped odometer reading is set aside without blaming the purchases around it, and its fuel
still counts.

## Running it
Give it a file of vehicles and a file of purchases. **Give it `--top-speed` too.** Without one, a driver can
hide a *second swipe*, which is a second purchase minutes after a fill, just by typing a higher reading.

    stet build -o tmp/fuelcheck
    tmp/fuelcheck example/vehicles.csv example/purchases.csv --top-speed 75

The second command prints this:

    Van 1: tank 25 gal (26.25 with tolerance), 15 to 25 mpg

      ODD READING, line 4: probably mistyped
        From line 2 to line 4 the odometer goes back 43351 mi.
        From line 4 to line 7 is 44116 mi, but the most on 1 full tank is 656.25 mi. Was fuel bought without the card?
        Lines 2 and 7 agree with each other, 765 mi apart.
        The fuel bought with a marked reading still counts.
          line  time               gal  odometer
             2  2026-03-02 07:55  21.4     48210
             4  2026-03-06 17:10  19.8      4859  <- odd one out
             7  2026-03-11 08:02    12     48975

    Van 2: tank 25 gal (26.25 with tolerance), 15 to 25 mpg

      IMPOSSIBLE, line 6: too soon to have made room
        The purchases from line 5 through line 6 come to 44.5 gal.
        In 35 min, plus 15 for the clocks, the most at 75 mph is 62.5 mi, which burns at most 4.167 gal at 15 mpg.
        Even from empty there was room for 26.25 + 4.167 = 30.417 gal, so that's 14.083 gal too much.
          line  time               gal  odometer
             5  2026-03-07 12:05  23.5     17410
             6  2026-03-07 12:40    21     17425

    7 purchases for 2 vehicles. Flags: 1 impossible, 1 odd reading.

It exits with 0 if there's nothing to flag, 1 if there is, and 2 if it couldn't do the check.

| Option | What it does |
|-|-|
| `--top-speed SPEED` | Says how fast any vehicle can go, from 1 to 500 mph or km/h. There's no default. |
| `--clock-slack MINUTES` | Allows for the pumps' clocks, from 0 to 1440. It's 15 by default. Use 75 for local times that cross a time zone or a clock change, and 1440 if a day's purchases all have one time. |
| `--tolerance PERCENT` | Says how much more than its stated size a tank may take. It's 5 by default. A *tankful* includes it. |
| `--not-fuel NAMES` | Lists the products that never go in the tank, as in `--not-fuel "DEF,reefer,car wash"`. Their quantities are ignored, but their readings are still checked. |
| `--metric` | Labels the figures as liters and kilometers. Nothing is converted. |

## The files
Both files are UTF-8 CSV with a header. Columns can be in any order, and other columns and blank lines are
ignored. Numbers have up to three decimals, and no thousands separators.

- **The vehicles file** needs `vehicle`, `tank`, `min_economy` and `max_economy`. Economy is in mpg or km/L,
  never L/100 km. A whole number in an optional `top_speed` column overrides `--top-speed`.
- **The purchases file** needs `vehicle`, `time`, `quantity` and `odometer`, and with `--not-fuel` it needs
  `product`. A time is like `2026-03-01 14:30` or `2026-03-01T14:30:00-05:00`. Rows can be in any order.

Rows with the same vehicle, time and reading are one *visit*. If a visit's rows of fuel follow one another and
make no more than a tankful, they're *joined* into one purchase, so a typo that's on all of them is one typo.

## The flags
| Flag | What it means |
|-|-|
| IMPOSSIBLE | The purchase is more than a tankful, or it came too soon for driving at top speed to have made room. Or the readings leave it no room, even from an empty tank at the worst economy, and neither one typo nor one earlier purchase that's in doubt explains that. Call about these first, and about the purchases listed with them. |
| UNCLEAR | Something is wrong, and there are several equally good explanations, which are all shown. Two purchases also get this flag if they make more than a tankful within an hour, and their readings don't show how far apart they were. |
| ODD READING | The reading doesn't fit the ones around it, or it's blank, zero or not a usable number. If it might instead be a purchase with no room, the flag says so. |
| ODOMETER JUMP | The readings leap and carry on from there, as with a new odometer or missing purchases. |
| NOT CHECKED | The vehicle isn't in the vehicles file. |

[NOTES.md](NOTES.md) has the finer rules.

## Limits
**A good purchase can be called IMPOSSIBLE in these cases.**
- A bad purchase just fits, or its wrong reading looks ordinary, and it only shows at a later one. So look at
  all the purchases that the flag adds up.
- A second typo, or a bad purchase, is in or next to the purchases that are added up.
- The odometer is set back a few hundred miles, which may not be seen as a jump.
- The driver keeps typing a made-up reading, like 1 or 999999.
- One typo is on rows that aren't joined, so it counts once for each. That happens if they're a minute apart,
  even if one is a wash, or if their visit is more than a tankful. It also happens if other fuel, or a wash
  with another usable reading, comes between a fill's rows.
- A split fill is mistyped as the reading of another fill at the same time, and together they make more than a
  tankful. Its rows then stay separate.
- The vehicle does worse than its worst economy, as when it idles, or the top speed or the slack is too low.
- The times are out of order. Equal times have to be listed in the same direction as the rest of the file, and
  oldest first if nothing shows a direction.

**A second swipe can be hidden.**
- Made-up miles, blank readings or a wash's reading can hide one. So can a row of 0 gal between the two, or
  spreading the fuel over three swipes when a reading is set aside.
- A top speed is the best defense, but a blank reading can hide a second swipe even then.

**A flag can point at the wrong thing.**
- On a stuck odometer, the odd one out can be poorly chosen.
- A tie between readings is only weighed by the purchases next to them, so an UNCLEAR flag can mark a good
  reading beside the typo.
- The slack doesn't widen "within an hour". If a day's purchases all have one time, one typo can get two honest
  fills flagged as UNCLEAR.
- A true reading of 0 is flagged as unusable.

**A slip in the files or the options can turn a check off.**
- A misspelled optional column, such as `Top Speed`, is ignored with no warning.
- A product with a comma in its name can't be named in `--not-fuel`. If that option is given twice, only the
  last list is used.
- A stray quote, as in `22" wiper`, stops the run. Two of them can join two rows into one, and the second
  purchase is then never checked.

A tank can be at most 1,000,000, and an economy at most 10,000. A reading above 10^12 is unusable.

## What's proved and what's tested
These are proved for any listed vehicle, settings and history, whenever the check finishes. A purchase is *good*
if it all went in the tank, in the order of its time, and the vehicle kept to its worst economy and top speed.

- **The right purchases are too soon.** A purchase that isn't itself over the tank is too soon exactly when the
  fuel from some earlier one through it exceeds a tankful, plus what could be burned at top speed in that time
  and the slack. Fuel that was over the tank or too soon doesn't count. If the purchases are good, none is too
  soon, and nothing typed for the odometer changes which are.
- **Preparing the other rows loses no fuel.** A row that isn't fuel is only left out if it repeats its visit's
  reading, and only one visit's rows are ever joined.

The rest are about the purchases that then remain.

- **Honest driving isn't flagged,** if the purchases are good, and each reading is right and within a tank's
  range of the one before.
- **One typo convicts nobody.** If the purchases are good and one reading is wrong, on one row or on the rows of
  one joined fill, then no purchase is IMPOSSIBLE for lack of room.
- **Nobody is blamed without cause.** No starting level explains purchases that are flagged for lack of room, if
  the readings at both ends are right. No purchase is IMPOSSIBLE for lack of room if it would fit without one
  earlier purchase whose reading was set aside.
- **No overflow is missed between good readings.** Every purchase of more than a tankful is flagged. Between two
  unflagged readings with no jump between them, all the fuel fits, apart from purchases that are flagged as not
  fitting. That includes fuel bought with a mistyped reading.
- **A plain second swipe is caught.** If two fuel purchases in a row are under an hour apart, one of them is
  IMPOSSIBLE or UNCLEAR when their own readings are in order and in range but leave no room. The same holds if
  they make more than a tankful, and the readings give no distance between them.
- **The odd reading is singled out,** if it disagrees with both its neighbors while the others, up to three on
  each side, follow on from each other.
- **The report says what was found.** Each finding gets one flag with the right label and lines, and the exit
  code says whether there were any.

Everything else is only tested, much of it on generated histories against a plain simulation of the tank:
- Reading the files is only tested. That includes zeros, blank lines, which way a file runs and which products
  aren't fuel.
- So is the rest of the report, with its figures, its marked rows, the order of its flags and its summary.
- So are the choices in harder histories: ties, typos that are close together, where a jump falls, a swipe that
  takes three purchases to see, and who is blamed when there are several faults. So is whether a typo that leaves
  no room is UNCLEAR or an ODD READING, and that all of a fill's rows are joined.
- That the check finishes, without a panic and in good time, is tested on 200,000 purchases. Indexes and
  arithmetic are checked at run time where the compiler hasn't ruled a fault out, and a failure exits with 101.

## Finding your way in the code
`stet prove` checks the proofs, and `stet test --scripts` runs the tests. In src/, the work goes in this order:

1. input.stet reads the files.
2. prepare.stet turns a vehicle's rows into purchases, by way of screening.stet, visits.stet and fills.stet.
3. audit.stet decides what to flag. It asks readings.stet which readings to trust, room.stet which purchases
   had no room, and swipes.stet about second swipes.
4. report.stet words the flags.

The exact claims are at the top of `screen`, `without_repeats`, `with_fills_joined`, `prepare`, `audit`,
`report` and `run`, and in src/proofs/screening.stet. Their terms are in truth.stet, rules.stet and src/proofs/.
The tests of whole reports are in src/tests/, filed by rule, and a module's own tests are beside it.
