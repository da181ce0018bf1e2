# Reviews

## 2027-01-07, at 0298b7b

### What was tried
- About 180,000 generated histories, with and without washes, DEF and a top speed: honest, with one typo,
  and wild. A separate model checked rules 1, 4 and 9, which purchases are too soon, and each run's total.
  All it found was gap 3 below, and a wash that's named as having no room, which NOTES.md already asks about.
- Honest histories with the rows reversed, with two clocks out of order, and with a fill in two rows.
- Odd times, numbers, names, headers, quotes and line ends, and the extremes of every limit. A file cut short,
  given twice, linked, piped or missing, and a full disk. Nothing panicked.
- A million rows, for one vehicle or a million, took 1 to 6 s.

Every case below uses this vehicles file. The header of a purchases file is line 1.

    vehicle,tank,min_economy,max_economy
    Van,25,15,25

### Bugs, worst first

**1. An honest purchase is IMPOSSIBLE if the file is newest first and a day's purchases have one time.**
Run with `--top-speed 75 --clock-slack 1440`, as README.md advises for such a file, or with no options:

    vehicle,time,quantity,odometer
    Van,2026-03-03 00:00,24,51380
    Van,2026-03-03 00:00,24,51020
    Van,2026-03-02 00:00,24,50660
    Van,2026-03-02 00:00,20,50300
    Van,2026-03-01 00:00,25,50000

- *Right answer:* nothing to flag, as it says for the same rows oldest first. Every reading is right, and
  each fill is just what 15 mpg burned since the last. README.md takes purchases "in any order", and SPEC.md
  calls one impossible "only if no starting fuel level could explain it" (rule 2). NOTES.md says that equal
  times keep the file's order, but README.md's account of the files doesn't, and the report gives no hint.
- *It printed:* `IMPOSSIBLE, line 4: not driven far enough to make room`, two ODD READINGs and an UNCLEAR.
  Of 40,000 honest vans with one to three fills a day, 36,953 got a flag newest first, and 22 an IMPOSSIBLE.
  Oldest first, none got a flag.

**2. One typo makes the next good purchase IMPOSSIBLE, if its visit has two rows of fuel.** The driver typed
10580 for 10280, once. Run with or without `--not-fuel DEF`:

    vehicle,time,product,quantity,odometer
    Van,2026-03-01 08:00,Unleaded,20,9700
    Van,2026-03-02 08:00,Unleaded,20,10000
    Van,2026-03-03 08:00,Unleaded,10,10580
    Van,2026-03-03 08:00,Premium,10,10580
    Van,2026-03-05 08:00,Unleaded,20,10600
    Van,2026-03-07 08:00,Unleaded,20,10900

- *Right answer:* an ODD READING for that visit and nothing IMPOSSIBLE, as when its 20 gal are one row. SPEC.md
  says "One mistyped odometer reading must never make the good purchases around it look guilty", and TICKET.md
  says that the export copies a visit's odometer to each product's row. README.md and NOTES.md do say that two
  rows of fuel are two readings, and TICKET.md wants no change without the option, so the owner may want a say.
- *It printed:* `IMPOSSIBLE, line 6`, with "No single mistyped reading explains this", and no flag for the
  typo. With 10280 on both rows there's nothing to flag.

**3. Two ignored columns with the same name stop the run.**

    vehicle,time,quantity,odometer,Tax,Tax
    Van,2026-03-01 08:00,20,100,1.2,0.4

- *Right answer:* nothing to flag. README.md says that other columns are ignored.
- *It printed:* "line 1: two columns have the same name", which doesn't say which, and exited with 2. It does
  the same for `product,Product` without `--not-fuel`, against rule 16.

### Known gaps, for the owner to decide
README.md or NOTES.md allows each of these, but each could hurt. Purchases are written as gal @ odometer.

1. **A typo that's repeated a minute later is two typos.** Take 20 @ 9700, 20 @ 10000, 20 @ 10030 (for 10300),
   20 @ 10600 and 20 @ 10900, on different days. With DEF @ 10030 at the third one's time, that's an ODD
   READING. If the DEF is rung up a minute later, the fill is IMPOSSIBLE.
2. **Two typos in a row can convict a good purchase.** Take 20 gal each at 10000, 10300, 10330 (for 10630),
   1090 (for 10900) and 11200, two days apart. The third is IMPOSSIBLE.
3. **A wash can hide a second swipe,** despite README.md's "It can't hide a second swipe".
   - 25 @ 10000 at 08:00, a wash @ 10400 at 08:02 and 25 @ 10800 at 08:05 give "Nothing to flag". Without the
     wash, it's more than a tankful within an hour.
   - Take 5 @ 9000, then three of 13 @ 9500 in four minutes, then 5 @ 10400 and 5 @ 10700 on later days. The
     third 13 gal is flagged as having no room. With a wash @ 5 just before it, only the readings are flagged.
4. **With no top speed, which is the default, a second swipe is easy to hide.** `--top-speed 75` is the defense.
   - 25 @ 10000 and 25 @ 10400, five minutes apart, give "Nothing to flag".
   - Four of 13 gal in 15 minutes, with blank readings, give only ODD READINGs, though that's two tankfuls.
   - So do 25 @ 10000 and 25 with a blank reading, five minutes apart, with a fuel row of 0 gal between them.
5. **If `--not-fuel` is given twice, the first list is dropped with no warning.** With `--not-fuel DEF
   --not-fuel x`, 50 gal of DEF is IMPOSSIBLE.
