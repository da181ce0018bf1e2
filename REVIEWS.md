# Reviews

## 2027-01-07, at 0298b7b

### What was tried
- About 180,000 generated histories, with and without washes, DEF and a top speed: honest, with one typo,
  and wild. A separate model checked rules 1, 4 and 9, which purchases are too soon, and each run's total.
  All it found was gap 3 below, and a wash that's named as having no room, which NOTES.md already asks about.
- Honest histories with the rows reversed, with two clocks out of order, and with a fill in two rows.
- Odd times, numbers, names, headers, quotes and line ends, and the extremes of every limit. A file cut short,
  given twice, linked, piped or missing, and a full disk. Nothing panicked.
- A million rows, for one vehicle or a million, took 1 to 6 s.

Every case below uses this vehicles file. The header of a purchases file is line 1.

    vehicle,tank,min_economy,max_economy
    Van,25,15,25

### Bugs, worst first

**1. An honest purchase is IMPOSSIBLE if the file is newest first and a day's purchases have one time.**
Run with `--top-speed 75 --clock-slack 1440`, as README.md advises for such a file, or with no options:

    vehicle,time,quantity,odometer
    Van,2026-03-03 00:00,24,51380
    Van,2026-03-03 00:00,24,51020
    Van,2026-03-02 00:00,24,50660
    Van,2026-03-02 00:00,20,50300
    Van,2026-03-01 00:00,25,50000

- *Right answer:* nothing to flag, as it says for the same rows oldest first. Every reading is right, and
  each fill is just what 15 mpg burned since the last. README.md takes purchases "in any order", and SPEC.md
  calls one impossible "only if no starting fuel level could explain it" (rule 2). NOTES.md says that equal
  times keep the file's order, but README.md's account of the files doesn't, and the report gives no hint.
- *It printed:* `IMPOSSIBLE, line 4: not driven far enough to make room`, two ODD READINGs and an UNCLEAR.
  Of 40,000 honest vans with one to three fills a day, 36,953 got a flag newest first, and 22 an IMPOSSIBLE.
  Oldest first, none got a flag.

**2. One typo makes the next good purchase IMPOSSIBLE, if its visit has two rows of fuel.** The driver typed
10580 for 10280, once. Run with or without `--not-fuel DEF`:

    vehicle,time,product,quantity,odometer
    Van,2026-03-01 08:00,Unleaded,20,9700
    Van,2026-03-02 08:00,Unleaded,20,10000
    Van,2026-03-03 08:00,Unleaded,10,10580
    Van,2026-03-03 08:00,Premium,10,10580
    Van,2026-03-05 08:00,Unleaded,20,10600
    Van,2026-03-07 08:00,Unleaded,20,10900

- *Right answer:* an ODD READING for that visit and nothing IMPOSSIBLE, as when its 20 gal are one row. SPEC.md
  says "One mistyped odometer reading must never make the good purchases around it look guilty", and TICKET.md
  says that the export copies a visit's odometer to each product's row. README.md and NOTES.md do say that two
  rows of fuel are two readings, and TICKET.md wants no change without the option, so the owner may want a say.
- *It printed:* `IMPOSSIBLE, line 6`, with "No single mistyped reading explains this", and no flag for the
  typo. With 10280 on both rows there's nothing to flag.

**3. Two ignored columns with the same name stop the run.**

    vehicle,time,quantity,odometer,Tax,Tax
    Van,2026-03-01 08:00,20,100,1.2,0.4

- *Right answer:* nothing to flag. README.md says that other columns are ignored.
- *It printed:* "line 1: two columns have the same name", which doesn't say which, and exited with 2. It does
  the same for `product,Product` without `--not-fuel`, against rule 16.

### Known gaps, for the owner to decide
README.md or NOTES.md allows each of these, but each could hurt. Purchases are written as gal @ odometer.

1. **A typo that's repeated a minute later is two typos.** Take 20 @ 9700, 20 @ 10000, 20 @ 10030 (for 10300),
   20 @ 10600 and 20 @ 10900, on different days. With DEF @ 10030 at the third one's time, that's an ODD
   READING. If the DEF is rung up a minute later, the fill is IMPOSSIBLE.
2. **Two typos in a row can convict a good purchase.** Take 20 gal each at 10000, 10300, 10330 (for 10630),
   1090 (for 10900) and 11200, two days apart. The third is IMPOSSIBLE.
3. **A wash can hide a second swipe,** despite README.md's "It can't hide a second swipe".
   - 25 @ 10000 at 08:00, a wash @ 10400 at 08:02 and 25 @ 10800 at 08:05 give "Nothing to flag". Without the
     wash, it's more than a tankful within an hour.
   - Take 5 @ 9000, then three of 13 @ 9500 in four minutes, then 5 @ 10400 and 5 @ 10700 on later days. The
     third 13 gal is flagged as having no room. With a wash @ 5 just before it, only the readings are flagged.
4. **With no top speed, which is the default, a second swipe is easy to hide.** `--top-speed 75` is the defense.
   - 25 @ 10000 and 25 @ 10400, five minutes apart, give "Nothing to flag".
   - Four of 13 gal in 15 minutes, with blank readings, give only ODD READINGs, though that's two tankfuls.
   - So do 25 @ 10000 and 25 with a blank reading, five minutes apart, with a fuel row of 0 gal between them.
5. **If `--not-fuel` is given twice, the first list is dropped with no warning.** With `--not-fuel DEF
   --not-fuel x`, 50 gal of DEF is IMPOSSIBLE.

## 2027-01-07, a second look, at 6c26ff6
The code is the same as in the review above, so its findings stand, and aren't repeated.

### What was tried
- About a million generated histories, of kinds that it doesn't list: two typos, 2 to 10 readings apart; an
  odometer that's replaced or set back; a new odometer with a typo near it; and a theft, alone or with a typo
  3 or 6 rows away. They showed bug 1 and gap 7. A new odometer with a typo near it never gave an IMPOSSIBLE.
- The wording of the flags in 200,000 wild histories. Each run's total was right, each had an excess, and each
  disputed reading came with figures. That showed bug 2 and gap 2.
- Lack of room that takes both the clock and the readings to see, and a day's purchases at one time with a typo.
- CR line ends, inch and ditto marks, near misses for a column's name, exponents and fractions of a second.
- A million rows that go backward, alternate between two odometers, are a third or half blank, or are for an
  unlisted vehicle. Each took under 5 s, and the most memory seen was 1.1 GB. Nothing panicked.

Every case uses the vehicles file above.

### Bugs, worst first

**1. Good purchases are IMPOSSIBLE if the odometer goes back a few hundred miles and carries on from there.**
Between lines 4 and 5, it was replaced with one that reads 800 mi less. Every reading was typed correctly:

    vehicle,time,quantity,odometer
    Van,2026-03-01 08:00,20,50000
    Van,2026-03-03 08:00,20,50300
    Van,2026-03-05 08:00,20,50600
    Van,2026-03-07 08:00,20,50100
    Van,2026-03-09 08:00,20,50600
    Van,2026-03-11 08:00,20,50900
    Van,2026-03-13 08:00,20,51200

- *Right answer:* an ODOMETER JUMP at line 5 and nothing IMPOSSIBLE, as it says if the new one reads 10,000 mi
  less. README.md gives that flag where "the readings leap and carry on from there, as with a new odometer", and
  NOTES.md says "Three that agree with each other are a jump". Here four do, and the fuel fits on both sides.
- *It printed:* an ODD READING for line 5, `IMPOSSIBLE, line 5` and `IMPOSSIBLE, line 6`, and no jump. Of 40,000
  honest vans whose reading fell by up to 700 mi and carried on, 4,837 got an IMPOSSIBLE. Of 40,000 where it fell
  by more, none did. It also happens when a nearly new van's odometer starts again from 0.

**2. A flag says that the fuel "still counts" when it doesn't, and its total then doesn't match its table.**
This is only wording: the verdicts are right.

    vehicle,time,quantity,odometer
    Van,2026-03-01 08:00,40,10400
    Van,2026-03-02 08:00,20,
    Van,2026-03-03 08:00,25,10450

- *Right answer:* line 4's flag shows that line 2 is "(over the tank, not counted)", as other tables do. SPEC.md
  says "Every flag shows the figures behind it" (rule 6).
- *It printed:* "The purchases from line 2 through line 4 come to 45 gal" and "so the fuel still counts", over
  rows of 40, 20 and 25 gal. The only note on line 2 is "<- may be mistyped". Likewise, with 20 @ 9700,
  20 @ 10000, 40 @ 1030 and 20 @ 10600, it says of the 40 gal, "The fuel bought with a marked reading still counts".

**3. Times with no offset are only read to the millisecond.** This is unlikely to hurt anyone.

    vehicle,time,quantity,odometer
    Van,2026-03-01 08:00:00.000002,1,11
    Van,2026-03-01 08:00:00.000001,1,10

- *Right answer:* nothing to flag, as it says with a `Z` after each time. NOTES.md says "Times are read to the
  microsecond".
- *It printed:* `UNCLEAR, lines 2, 3`, since "the odometer goes back 1 mi".

### Known gaps, for the owner to decide
Purchases are written as gal @ odometer, and are on different days unless times are given.

1. **Even with a top speed, a blank reading can hide a second swipe.** With `--top-speed 75`, take 25 @ 10000,
   then the next day 5 @ 10075 at 08:00 and 20 with a blank reading at 08:10, then 20 @ 10700. The 20 gal at 08:10
   needs a reading of 10357, and the van can't have been past 10107. It only gets an ODD READING, for the blank.
   With 10080 typed, it's UNCLEAR, and "A typo in one marked reading would also explain it", though none within
   reach would. README.md only warns of such misses "with no top speed".
2. **An impossible purchase's fuel can make the next good one too soon.** With `--top-speed 75`, take 20 @ 9700,
   25 @ 10000, then the next day 25 @ 10150 at 08:00 and 10 @ 10170 at 08:30, then 20 @ 10500. The second 25 gal
   is IMPOSSIBLE, and so is the 10 gal, only because of it. With no top speed, the 10 gal isn't flagged. That
   follows README.md, but NOTES.md says "An impossible purchase's fuel isn't counted against later purchases".
3. **`--clock-slack` doesn't apply to "within an hour".** Where a day's purchases all have one time, one typo
   gets two honest fills flagged, even with `--top-speed 75 --clock-slack 1440`. Take 20 @ 10000, then
   20 @ 10300 and 20 @ 1060 (for 10600) on one day, then 20 @ 10900. Both are "more than a tankful within an hour".
4. **A driver who types 0 four times running gets a good purchase called IMPOSSIBLE.** Take 20 gal each at 9700,
   10000, 0, 0, 0, 0, 11500 and 11800. The zeros are taken for a new odometer that never moved.
5. **Some slips turn a check off with no warning.**
   - A column headed `Top Speed` is ignored, and the report doesn't say whether a vehicle has a top speed. So
     25 @ 100 and 25 @ 500, five minutes apart, give "Nothing to flag".
   - A product with a comma can't be named. `--not-fuel "Diesel, reefer"` leaves that product as fuel, and stops
     checking `Diesel`. The summary's count is the only sign.
   - Ditto marks (a lone `"`) in the last column of two rows make one quoted cell, and the second row vanishes.
     A purchase of 90 gal there gave "Nothing to flag".
6. **One inch mark stops the whole run,** as in an unquoted `22" wiper`, even in a column that's ignored. That
   isn't strict CSV, and the message gives the line, but an export that lists other products could have it.
7. **A good purchase can be the only IMPOSSIBLE one.** Of 10,000 vans that don't always fill up, each with one
   theft and no typo, 293 had the flag on another purchase. README.md says to look at the whole run, but the
   table leaves out the middle of a long one. Two typos five readings apart convicted a good purchase too, but
   in only 1 of 60,000 histories.
