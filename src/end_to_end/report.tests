// The report that `project` prints.
import server/scenarios { CommandResult, run_command, write_file }
import ../helpers { Files, steady }
import ../main { with_farm }
import ./farms { gappy_farm, grown_fish, harvested_farm, mixed_farm, no_growth }

const mixed_farm_report: [u8] = embed "../../test/mixed_farm.txt"

const harvested_farm_report: [u8] = embed "../../test/harvested_farm.txt"

const gappy_farm_report: [u8] = embed "../../test/gappy_farm.txt"

const unread_farm_report: [u8] = embed "../../test/unread_farm.txt"

test "the report prints each pen's days, and then its earliest harvest" with scenarios {
  with_farm(mixed_farm(), () => {
    expect run_command("project farm").stdout.bytes == mixed_farm_report
  })
}

test "the report shows harvests in the daily rows, and ends with their list" with scenarios {
  with_farm(harvested_farm(), () => {
    expect run_command("project farm").stdout.bytes == harvested_farm_report
  })
}

test "a report whose harvests are never made has a total of nothing" with scenarios {
  with_farm(Files { harvests: "2027-01-01,P2,5,planned," }, () => {
    expect run_command("project farm").stdout.lines().last()?.words().list()
      == ["Total", "0", "0.0"]
  })
}

test "a harvest date is marked if any clear day from then on rests on a forecast" with scenarios {
  files = each(
    // The first clear day needs the forecast, and by the next the measurements are enough.
    Files {
      treatments: "P1,Slice,2027-01-01,2027-01-01,10",
      temperatures: steady("*", 2, 2, 10, "forecast") + steady("*", 3, 4, 10),
    },
    // The measurements clear the pen, and then fish arrive that only a forecast has cleared.
    Files {
      stock: "2027-01-01,P1,A,10,1000\n2027-01-01,P2,B,10,1000",
      treatments: "P1,Slice,2027-01-01,2027-01-01,10\nP2,Slice,2027-01-01,2027-01-01,10",
      transfers: "2027-01-04,P2,P1,5",
      temperatures: steady("P1", 2, 2, 10) + steady("P2", 2, 2, 10, "forecast"),
    },
  )
  with_farm(files, () => {
    expect run_command("project farm").stdout.contains("\nP1   2027-01-03 (forecast) ")
    expect run_command("check farm P1 2027-01-02").stdout
      .ends_with("Its earliest harvest is 2027-01-03 (forecast).\n")
    expect run_command("project farm --csv").stdout.lines()[1].ends_with(",2027-01-03,yes,0")
  })
}

test "the report marks estimates, and notes them apart from a longer gap" with scenarios {
  with_farm(
    gappy_farm(steady("*", 1, 1, 10) + steady("*", 3, 3, 8) + steady("*", 12, 12, 8)),
    () => {
      expect run_command("project farm").stdout.bytes == gappy_farm_report
    },
  )
}

test "an unread day needs no source, but a temperature does" with scenarios {
  temperatures = steady("*", 1, 3, 10) + "2027-01-04,*,,\n2027-01-05,*,,\n" + steady("*", 6, 9, 10)
  files = Files {
    ..gappy_farm(temperatures),
    growth: "1000,2,1,1\n1000,12,1,1\n6000,2,1,1\n6000,12,1,1",
  }

  with_farm(files, () => {
    write_file(
      "farm/treatments.csv",
      """
        pen,medicine,first_dose,last_dose,withdrawal_degree_days,notes
        P1,X,2027-01-01,2027-01-01,50,"hose, 6"", from 2026-12-30"
        """,
    )
    report = run_command("project farm")
    expect report.stderr == "" and report.exit_code == 0
    expect report.stdout.bytes == unread_farm_report

    unsourced = gappy_farm(steady("*", 1, 2, 10) + "2027-01-03,*,10,")
    write_file("farm/temperatures.csv", unsourced.text(:temperatures))
    stderr = "salmon: temperatures.csv, line 4: "
      + "source is empty, but must be one of the allowed values (measured, forecast)\n"
    expect run_command("check farm P1 2027-01-04") == CommandResult { exit_code: 2, stderr }
  })
}

test "a daily row names three groups, and the summary names them all" with scenarios {
  files = Files {
    pens: "P1,0\nP2,0",
    stock: ["A", "B", "C", "D"].map(group => "2027-01-01,P1,{group},100,4000").join("\n"),
    treatments: "P1,X,2027-01-01,2027-01-01,30",
    temperatures: steady("*", 1, 2, 10),
    growth: no_growth,
  }

  with_farm(files, () => {
    stdout = """
      Pen P1
      Date        Water C    Fish  Deaths  Mean g  Biomass kg  Feed kg  Harvest
      2027-01-01       10     400       0   4,000     1,600.0     16.0  BLOCKED by A (X, 30 degree-days to go), B (X, 30 degree-days to go), C (X, 30 degree-days to go) and 1 more
      2027-01-02       10     400       0   4,000     1,600.0     16.0  BLOCKED by A (X, 30 degree-days to go), B (X, 30 degree-days to go), C (X, 30 degree-days to go) and 1 more
      2027-01-03        -     400       0   4,000     1,600.0        -  BLOCKED by A (X, 20 degree-days to go), B (X, 20 degree-days to go), C (X, 20 degree-days to go) and 1 more

      Pen  Earliest harvest      Fish  Biomass kg  Held up by
      P1   BLOCKED: no date yet                    A (X, 20 degree-days to go), B (X, 20 degree-days to go), C (X, 20 degree-days to go), D (X, 20 degree-days to go)
      P2   none: empty

      Notes
      - P1 is still blocked on 2027-01-03. To get a date, add its later temperatures.

      """
    expect run_command("project farm") == CommandResult { stdout }
  })
}

test "the report notes an unread day between a dose and the starting count" with scenarios {
  files = Files {
    pens: "P1,0",
    stock: "2027-01-04,P1,A,1000,4000",
    treatments: "P1,X,2027-01-01,2027-01-01,20",
    temperatures: steady("*", 3, 4, 10),
    growth: no_growth,
  }

  with_farm(files, () => {
    stdout = """
      Pen P1
      Date        Water C     Fish  Deaths  Mean g  Biomass kg  Feed kg  Harvest
      2027-01-04       10    1,000       0   4,000     4,000.0     40.0  BLOCKED by A (X, 10 degree-days to go)
      2027-01-05        -    1,000       0   4,000     4,000.0        -  clear

      Pen  Earliest harvest   Fish  Biomass kg  Held up by
      P1   2027-01-05        1,000     4,000.0  A (X, last dose 2027-01-01)

      Notes
      - P1 has no temperature on 2027-01-02, between a dose and its starting count, so no degree-days are counted then.

      """
    expect run_command("project farm") == CommandResult { stdout }
  })
}

test "the report notes a passing clear day, and a day outside growth.csv" with scenarios {
  files = Files {
    pens: "P1,0",
    stock: grown_fish,
    treatments: "P1,X,2027-01-02,2027-01-02,0",
    temperatures: steady("*", 1, 2, 10) + steady("*", 3, 3, 14),
    growth: no_growth,
  }

  with_farm(files, () => {
    stdout = """
      Pen P1
      Date        Water C     Fish  Deaths  Mean g  Biomass kg  Feed kg  Harvest
      2027-01-01       10    1,000       0   4,000     4,000.0     40.0  clear
      2027-01-02       10    1,000       0   4,000     4,000.0     40.0  BLOCKED by A (X, 0 degree-days to go)
      2027-01-03       14    1,000       0   4,000     4,000.0     40.0  clear
      2027-01-04        -    1,000       0   4,000     4,000.0        -  clear

      Pen  Earliest harvest   Fish  Biomass kg  Held up by
      P1   2027-01-03        1,000     4,000.0  A (X, last dose 2027-01-02)

      Notes
      - P1 is clear on 2027-01-01, but doesn't stay so.
      - P1 is outside growth.csv on 2027-01-03, so the table's nearest edge is used.

      """
    expect run_command("project farm") == CommandResult { stdout }
  })
}
