// What the two files may hold: their columns, blank lines, times and vehicles.
import server/scenarios { CommandResult, run_command }
import /src/main { with_files }
import ./helpers/command { expect_report, not_fuel_option, run_on, usual_vehicles }

test "ignored columns may share a name, in either file" with scenarios {
  vehicles = "vehicle,Note,tank,min_economy,max_economy,note\nVan 1,a,25,15,25,b\n"
  purchases = """
    Tax,vehicle,time,product,Product,quantity,odometer,Tax
    1.2,Van 1,2026-03-01 08:00,Unleaded,01,20,10000,0.4
    """
  with_files(vehicles, purchases, () => {
    expect run_command("v.csv p.csv")
      == CommandResult { stdout: "1 purchase for 1 vehicle. Nothing to flag.\n" }
  })
}

test "a column that's used can't be there twice, and is named" with scenarios {
  purchases = """
    vehicle,time,quantity,odometer,Tax,Tax,Quantity
    Van 1,2026-03-01 08:00,20,10000,1.2,0.4,90
    """
  with_files(usual_vehicles, purchases, () => {
    expect run_command("v.csv p.csv") == CommandResult {
      exit_code: 2,
      stderr: "fuelcheck: p.csv, line 1: the header has more than one column named quantity\n",
    }
  })
}

test "--not-fuel needs a product column" with scenarios {
  rows = "Van 1,2026-03-02 08:00,20,10000"
  expect run_on(rows, not_fuel_option) == CommandResult {
    exit_code: 2,
    stderr: "fuelcheck: p.csv, line 1: the header has no column named product\n",
  }
}

test "lines of spaces, tabs and commas are skipped in both files, but counted" with scenarios {
  vehicles = ",,\nvehicle,tank,min_economy,max_economy\nVan 1,25,15,25\n  \n"
  purchases = " \t\nvehicle,time,quantity,odometer\nVan 1,2026-03-02 08:00,20,48000\n   \n,\n"
    + "Van 1,2026-03-06 08:00,22,\n , ,,,,\n\t"
  expected = """
    Van 1: tank 25 gal (26.25 with tolerance), 15 to 25 mpg

      ODD READING, line 6: the odometer is blank or isn't a usable number
        The reading was set aside, but not the purchase.
          line  time              gal  odometer
             6  2026-03-06 08:00   22

    2 purchases for 1 vehicle. Flags: 1 odd reading.
    """
  with_files(vehicles, purchases, () => { expect_report(run_command("v.csv p.csv"), expected) })
}

test "a short row after a line of spaces stops the run, with its own line" with scenarios {
  rows = "Van 1,2026-03-02 08:00,20,48000\n   \nVan 1,2026-03-06 08:00,22"
  expect run_on(rows) == CommandResult {
    exit_code: 2,
    stderr: "fuelcheck: p.csv, line 4: a row has a different number of cells than the header\n",
  }
}

test "a time with an offset needs no seconds, and is shown as written" with scenarios {
  rows = """
    Van 1,2026-03-02 13:30Z,10,
    Van 1,2026-03-02T08:00-05:00,22,48000
    Van 1,2026-03-06T08:00:00-05:00,15,48350
    """
  expect_report(run_on(rows), """
    Van 1: tank 25 gal (26.25 with tolerance), 15 to 25 mpg

      ODD READING, line 2: the odometer is blank or isn't a usable number
        The reading was set aside, but not the purchase.
          line  time               gal  odometer
             2  2026-03-02 13:30Z   10

      UNCLEAR, lines 3, 2: more than a tankful within an hour
        Lines 3 and 2 come to 32 gal, and their readings don't show how far it was driven.
        An empty tank takes 26.25 gal, so 5.75 gal had to be burned between them.
          line  time                    gal  odometer
             3  2026-03-02T08:00-05:00   22     48000
             2  2026-03-02 13:30Z        10

    3 purchases for 1 vehicle. Flags: 1 unclear, 1 odd reading.
    """)
}

test "a bad top speed in the vehicles file stops the run" with scenarios {
  vehicles = "vehicle,tank,min_economy,max_economy,top_speed\nVan 1,25,15,25,500\nVan 2,25,15,25,0"
  rows = "Van 1,2026-03-01 08:00,20,48000"
  expect run_on(rows, "--top-speed 75", vehicles) == CommandResult {
    exit_code: 2,
    stderr: "fuelcheck: v.csv, line 3: top_speed is \"0\", but must be a whole number from 1 to 500, or blank\n",
  }
}

test "an unlisted vehicle is flagged, and its name is made safe to show" with scenarios {
  rows = "Bus\u{1b},2026-03-01 08:00,99,100\nVan 2,2026-03-01 08:00,9,100"
  expect_report(run_on(rows), """
    Bus\u{fffd}

      NOT CHECKED: no tank size or economy
        This vehicle isn't in the vehicles file.
          line  time              gal  odometer
             2  2026-03-01 08:00   99       100

    2 purchases for 2 vehicles. Flags: 1 not checked.
    """)
}

test "a refund stops the run, with its line" with scenarios {
  rows = """
    Van 1,2026-03-01 08:00,40,10000
    Van 1,2026-03-02 08:00,-20,10300
    """
  expect run_on(rows) == CommandResult {
    exit_code: 2,
    stderr: "fuelcheck: p.csv, line 3: quantity is \"-20\", but must be 0 or more, with up to 3 decimals\n",
  }
}
