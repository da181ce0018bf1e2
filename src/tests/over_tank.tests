// A purchase that's bigger than the tank is impossible, and its fuel doesn't count.
import server/scenarios
import ./helpers/command { expect_report, run_on }

test "a purchase that's bigger than the tank" with scenarios {
  rows = "van 1,2026-03-01 08:00,26.251,100"
  expect_report(run_on(rows), """
    Van 1: tank 25 gal (26.25 with tolerance), 15 to 25 mpg

      IMPOSSIBLE, line 2: more than the tank holds
        An empty tank takes 26.25 gal, so 26.251 gal is 0.001 gal too much.
          line  time                 gal  odometer
             2  2026-03-01 08:00  26.251       100

    1 purchase for 1 vehicle. Flags: 1 impossible.
    """)
}

test "a marked row that's over the tank says that it isn't counted" with scenarios {
  rows = """
    Van 1,2026-03-01 08:00,40,10400
    Van 1,2026-03-02 08:00,20,
    Van 1,2026-03-03 08:00,25,10450
    Van 2,2026-03-01 08:00,20,9700
    Van 2,2026-03-02 08:00,20,10000
    Van 2,2026-03-03 08:00,40,1030
    Van 2,2026-03-04 08:00,20,10600
    """
  expect_report(run_on(rows), """
    Van 1: tank 25 gal (26.25 with tolerance), 15 to 25 mpg

      IMPOSSIBLE, line 2: more than the tank holds
        An empty tank takes 26.25 gal, so 40 gal is 13.75 gal too much.
          line  time              gal  odometer
             2  2026-03-01 08:00   40     10400

      ODD READING, line 3: the odometer is blank or isn't a usable number
        The reading was set aside, but not the purchase.
          line  time              gal  odometer
             3  2026-03-02 08:00   20

      UNCLEAR, line 4: no room for this purchase, unless a reading is mistyped
        The purchases from line 2 through line 4 come to 45 gal.
        From line 2 to line 4 is 50 mi, which burns at most 3.334 gal at 15 mpg.
        Even from empty there was room for 26.25 + 3.334 = 29.584 gal, so that's 15.416 gal too much.
        A typo in one marked reading would also explain it, so the fuel still counts.
          line  time              gal  odometer
             2  2026-03-01 08:00   40     10400  <- may be mistyped (over the tank, not counted)
             3  2026-03-02 08:00   20
             4  2026-03-03 08:00   25     10450  <- may be mistyped

    Van 2: tank 25 gal (26.25 with tolerance), 15 to 25 mpg

      IMPOSSIBLE, line 7: more than the tank holds
        An empty tank takes 26.25 gal, so 40 gal is 13.75 gal too much.
          line  time              gal  odometer
             7  2026-03-03 08:00   40      1030

      ODD READING, line 7: probably mistyped
        From line 6 to line 7 the odometer goes back 8970 mi.
        From line 7 to line 8 is 9570 mi, but the most on 1 full tank is 656.25 mi. Was fuel bought without the card?
        Lines 6 and 8 agree with each other, 600 mi apart.
          line  time              gal  odometer
             6  2026-03-02 08:00   20     10000
             7  2026-03-03 08:00   40      1030  <- odd one out (over the tank, not counted)
             8  2026-03-04 08:00   20     10600

    7 purchases for 2 vehicles. Flags: 2 impossible, 1 unclear, 2 odd reading.
    """)
}

test "a purchase may be just the tank plus the chosen tolerance" with scenarios {
  rows = """
    Van 1,2026-03-01 08:00,27.5,10000
    Van 1,2026-03-03 08:00,27.501,10450
    """
  expect_report(run_on(rows, "--tolerance 10"), """
    Van 1: tank 25 gal (27.5 with tolerance), 15 to 25 mpg

      IMPOSSIBLE, line 3: more than the tank holds
        An empty tank takes 27.5 gal, so 27.501 gal is 0.001 gal too much.
          line  time                 gal  odometer
             3  2026-03-03 08:00  27.501     10450

    2 purchases for 1 vehicle. Flags: 1 impossible.
    """)
}
