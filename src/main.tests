// These tests, and those in end_to_end/, run the real main on a simulated machine.
import server/scenarios { CommandResult, run_command, start_command, write_file }
import ./end_to_end/farms { gappy_farm, grown_fish, harvested_farm, mixed_farm }
import ./helpers { Files, steady }
import ./sheet { Sheet }

pub fn with_farm(files: Files, scene: fn()) {
  scenarios.run(main, autostart: false, files: [], () => {
    for sheet in Sheet.all { write_file("farm/{sheet.file_name()}", files.text(sheet)) }
    scene()
  })
}

const mixed_farm_report: [u8] = embed "../test/mixed_farm.txt"

test "the report prints each pen's days, and then its earliest harvest" with scenarios {
  with_farm(mixed_farm(), () => {
    expect run_command("project farm").stdout.bytes == mixed_farm_report
  })
}

const harvested_farm_report: [u8] = embed "../test/harvested_farm.txt"

test "the report shows harvests in the daily rows, and ends with their list" with scenarios {
  with_farm(harvested_farm(), () => {
    expect run_command("project farm").stdout.bytes == harvested_farm_report
  })
}

test "a report whose harvests are never made has a total of nothing" with scenarios {
  with_farm(Files { harvests: "2027-01-01,P2,5,planned," }, () => {
    expect run_command("project farm").stdout.lines().last()?.words().list()
      == ["Total", "0", "0.0"]
  })
}

test "a missing file isn't taken for an empty one, unless it's harvests.csv" with scenarios {
  missing = each(Sheet.all)
  files = Sheet.all
    .filter(sheet => sheet != missing)
    .map(sheet => ("farm/{sheet.file_name()}", Files {}.text(sheet)))
  scenarios.run(
    main,
    autostart: false,
    files: files.map(((name, text)) => (name[..], text[..])),
    () => {
      stderr = "salmon: \"farm/{missing.file_name()}\": no such file or folder\n"
      expect run_command("project farm")
        == if missing is :harvests {
          CommandResult { stdout: report_on(Files {}) }
        } else {
          CommandResult { exit_code: 2, stderr }
        }
    },
  )
}

fn report_on(files: Files) -> Text {
  outlooks = projection.project(files.farm()).outlooks
  outlooks.map(outlook => daily.text(outlook, has_harvests: false)).join("")
    + summary.text(outlooks)
}

test "a harvest date is marked if any clear day from then on rests on a forecast" with scenarios {
  files = each(
    // The first clear day needs the forecast, and by the next the measurements are enough.
    Files {
      treatments: "P1,Slice,2027-01-01,2027-01-01,10",
      temperatures: steady("*", 2, 2, 10, "forecast") + steady("*", 3, 4, 10),
    },
    // The measurements clear the pen, and then fish arrive that only a forecast has cleared.
    Files {
      stock: "2027-01-01,P1,A,10,1000\n2027-01-01,P2,B,10,1000",
      treatments: "P1,Slice,2027-01-01,2027-01-01,10\nP2,Slice,2027-01-01,2027-01-01,10",
      transfers: "2027-01-04,P2,P1,5",
      temperatures: steady("P1", 2, 2, 10) + steady("P2", 2, 2, 10, "forecast"),
    },
  )
  with_farm(files, () => {
    expect run_command("project farm").stdout.contains("\nP1   2027-01-03 (forecast) ")
    expect run_command("check farm P1 2027-01-02").stdout
      .ends_with("Its earliest harvest is 2027-01-03 (forecast).\n")
    expect run_command("project farm --csv").stdout.lines()[1].ends_with(",2027-01-03,yes,0")
  })
}

// The CSV library quotes every cell of a row that has a minus sign, to guard against formulas.
test "project prints the days as CSV" with scenarios {
  files = Files {
    treatments: "P1,Slice,2027-01-01,2027-01-01,5",
    temperatures: steady("P1", 1, 1, -1) + steady("P1", 2, 2, 10, "forecast"),
  }

  with_farm(files, () => {
    expect run_command("project farm --csv").stdout == """
      date,pen,temp_c,source,fish,deaths,mean_g,biomass_kg,feed_kg,outside_table,harvest,earliest_harvest,earliest_on_forecast,harvested
      "2027-01-01","P1","-1","measured","1000","0","1000.0","1000.0","10.0","yes","BLOCKED by A (Slice, 5 degree-days to go)","2027-01-03","yes","0"
      2027-01-02,P1,10,forecast,1000,0,1000.0,1000.0,10.0,no,"BLOCKED by A (Slice, 5 degree-days to go)",2027-01-03,yes,0
      2027-01-03,P1,,,1000,0,1000.0,1000.0,,no,clear on forecast,2027-01-03,yes,0

      """
  })
}

test "every pen is printed, with its own figures and its own earliest harvest" with scenarios {
  files = Files {
    stock: "2027-01-01,P1,A,100,2000\n2027-01-01,P2,B,300,3000\n2027-01-01,P3,C,500,4000",
    deaths: "2027-01-01,P2,7",
    treatments: "P2,Slice,2027-01-01,2027-01-01,5\nP3,Slice,2027-01-01,2027-01-01,0",
    temperatures: steady("*", 1, 1, 10),
    growth: "1000,10,0,1\n4000,10,0,1",
  }

  with_farm(files, () => {
    expect run_command("project farm --csv").stdout.lines()[1..] == [
      "2027-01-01,P1,10,measured,100,0,2000.0,200.0,2.0,no,clear,2027-01-01,no,0",
      "2027-01-02,P1,,,100,0,2000.0,200.0,,no,clear,2027-01-01,no,0",
      `2027-01-01,P2,10,measured,300,7,3000.0,900.0,9.0,no,"BLOCKED by B (Slice, 5 degree-days to go)",,,0`,
      `2027-01-02,P2,,,293,0,3000.0,879.0,,no,"BLOCKED by B (Slice, 5 degree-days to go)",,,0`,
      `2027-01-01,P3,10,measured,500,0,4000.0,2000.0,20.0,no,"BLOCKED by C (Slice, 0 degree-days to go)",2027-01-02,no,0`,
      "2027-01-02,P3,,,500,0,4000.0,2000.0,,no,clear,2027-01-02,no,0",
    ]

    expect run_command("project farm").stdout.lines().filter(line => line.starts_with("Pen P"))
      == ["Pen P1", "Pen P2", "Pen P3"]
  })
}

test "the CSV says whether each pen's earliest harvest rests on a forecast" with scenarios {
  files = Files {
    stock: "2027-01-01,P1,A,1000,4000\n2027-01-01,P2,B,1000,4000\n2027-01-01,P3,C,1000,4000",
    treatments: [(1, 15), (2, 20), (3, 30)]
      .map(((pen, owed)) => "P{pen},X,2027-01-01,2027-01-01,{owed}")
      .join("\n"),
    temperatures: steady("*", 1, 3, 10) + """
      2027-01-02,P1,6,forecast
      2027-01-02,P2,10,forecast
      2027-01-03,P2,12,forecast
      2027-01-02,P3,12,measured
      2027-01-02,P3,6,forecast
      2027-01-03,*,4,forecast
      """,
    growth: "4000,4,0,0.4\n4000,12,0,1.2",
  }

  with_farm(files, () => {
    expect run_command("project farm --csv").stdout.lines()[1..]
      == """
        2027-01-01,P1,10,measured,1000,0,4000.0,4000.0,40.0,no,"BLOCKED by A (X, 15 degree-days to go)",2027-01-04,yes,0
        2027-01-02,P1,6,forecast,1000,0,4000.0,4000.0,24.0,no,"BLOCKED by A (X, 15 degree-days to go)",2027-01-04,yes,0
        2027-01-03,P1,10,measured,1000,0,4000.0,4000.0,40.0,no,"BLOCKED by A (X, 9 degree-days to go)",2027-01-04,yes,0
        2027-01-04,P1,,,1000,0,4000.0,4000.0,,no,clear on forecast,2027-01-04,yes,0
        2027-01-01,P2,10,measured,1000,0,4000.0,4000.0,40.0,no,"BLOCKED by B (X, 20 degree-days to go)",2027-01-04,no,0
        2027-01-02,P2,10,measured,1000,0,4000.0,4000.0,40.0,no,"BLOCKED by B (X, 20 degree-days to go)",2027-01-04,no,0
        2027-01-03,P2,10,measured,1000,0,4000.0,4000.0,40.0,no,"BLOCKED by B (X, 10 degree-days to go)",2027-01-04,no,0
        2027-01-04,P2,,,1000,0,4000.0,4000.0,,no,clear,2027-01-04,no,0
        2027-01-01,P3,10,measured,1000,0,4000.0,4000.0,40.0,no,"BLOCKED by C (X, 30 degree-days to go)",,,0
        2027-01-02,P3,12,measured,1000,0,4000.0,4000.0,48.0,no,"BLOCKED by C (X, 30 degree-days to go)",,,0
        2027-01-03,P3,10,measured,1000,0,4000.0,4000.0,40.0,no,"BLOCKED by C (X, 18 degree-days to go)",,,0
        2027-01-04,P3,,,1000,0,4000.0,4000.0,,no,"BLOCKED by C (X, 8 degree-days to go)",,,0
        """.lines()
  })
}

test "the CSV shows each day's harvest, and the feed of the fish that remain" with scenarios {
  files = Files {
    pens: "P1,10",
    stock: "2027-01-01,P1,A,600,5000\n2027-01-01,P1,B,400,2500",
    temperatures: steady("*", 1, 3, 10),
    growth: "1000,10,0,1\n6000,10,0,1",
    harvests: "2027-01-01,P1,500,done,\n2027-01-03,P1,all,planned,4000",
  }

  with_farm(files, () => {
    expect run_command("project farm --csv").stdout.lines()[1..] == [
      "2027-01-01,P1,10,measured,1000,50,4000.0,4000.0,20.0,no,clear,2027-01-01,no,500",
      "2027-01-02,P1,10,measured,450,45,4000.0,1800.0,18.0,no,clear,2027-01-01,no,0",
      "2027-01-03,P1,10,measured,405,0,4000.0,1620.0,0.0,no,clear,2027-01-01,no,405",
    ]
  })
}

// P1 clears on the 4th, and all of it is booked for the 5th.
fn booked_farm() -> Files {
  Files {
    pens: "P1,0",
    stock: grown_fish,
    treatments: "P1,X,2027-01-01,2027-01-01,20",
    temperatures: steady("*", 1, 7, 10),
    growth: "100,4,0,1\n100,12,0,1\n6000,4,0,1\n6000,12,0,1",
    harvests: "2027-01-05,P1,all,planned,",
  }
}

fn blocked_on_the_2nd(advice: Str) -> CommandResult {
  stdout = "Pen P1 on 2027-01-02: BLOCKED by A (X, 20 degree-days to go).\n{advice}\n"
  CommandResult { exit_code: 1, stdout }
}

const booked_farm_report: [u8] = embed "../test/booked_farm.txt"

test "booking a whole pen keeps its earliest harvest" with scenarios {
  with_farm(booked_farm(), () => {
    expect run_command("check farm P1 2027-01-02")
      == blocked_on_the_2nd("Its earliest harvest is 2027-01-04.")
    expect run_command("project farm").stdout.bytes == booked_farm_report
  })
}

test "a harvest that leaves only the day's dead ends the cycle" with scenarios {
  files = Files {
    ..booked_farm(),
    stock: "{grown_fish}\n2027-01-07,P1,B,500,100",
    deaths: "2027-01-04,P1,5",
    temperatures: steady("*", 1, 2, 10) + steady("*", 3, 7, 10, "forecast"),
    harvests: "2027-01-02,P1,all,planned,",
  }

  with_farm(files, () => {
    expect run_command("check farm P1 2027-01-02")
      == blocked_on_the_2nd("Its earliest harvest is 2027-01-04 (forecast).")
  })
}

test "the fish that follow a harvest have their own date and mark" with scenarios {
  files = Files {
    ..booked_farm(),
    stock: "{grown_fish}\n2027-01-06,P1,B,500,100",
    treatments: "P1,X,2027-01-01,2027-01-01,20\nP1,Y,2027-01-07,2027-01-07,10",
    temperatures: steady("*", 1, 7, 10) + steady("*", 8, 9, 10, "forecast"),
    harvests: "2027-01-05,P1,1000,done,",
  }

  with_farm(files, () => {
    expect run_command("project farm --csv").stdout.lines()[1..]
      == """
        2027-01-01,P1,10,measured,1000,0,4000.0,4000.0,40.0,no,"BLOCKED by A (X, 20 degree-days to go)",2027-01-04,no,0
        2027-01-02,P1,10,measured,1000,0,4000.0,4000.0,40.0,no,"BLOCKED by A (X, 20 degree-days to go)",2027-01-04,no,0
        2027-01-03,P1,10,measured,1000,0,4000.0,4000.0,40.0,no,"BLOCKED by A (X, 10 degree-days to go)",2027-01-04,no,0
        2027-01-04,P1,10,measured,1000,0,4000.0,4000.0,40.0,no,clear,2027-01-04,no,0
        2027-01-05,P1,10,measured,1000,0,4000.0,4000.0,0.0,no,clear,2027-01-04,no,1000
        2027-01-06,P1,10,measured,500,0,100.0,50.0,0.5,no,clear,2027-01-09,yes,0
        2027-01-07,P1,10,measured,500,0,100.0,50.0,0.5,no,"BLOCKED by B (Y, 10 degree-days to go)",2027-01-09,yes,0
        2027-01-08,P1,10,forecast,500,0,100.0,50.0,0.5,no,"BLOCKED by B (Y, 10 degree-days to go)",2027-01-09,yes,0
        2027-01-09,P1,10,forecast,500,0,100.0,50.0,0.5,no,clear on forecast,2027-01-09,yes,0
        2027-01-10,P1,,,500,0,100.0,50.0,,no,clear on forecast,2027-01-09,yes,0
        """.lines()

    expect run_command("check farm P1 2027-01-07") == CommandResult {
      exit_code: 1,
      stdout: "Pen P1 on 2027-01-07: BLOCKED by B (Y, 10 degree-days to go).\n"
        + "Its earliest harvest is 2027-01-09 (forecast).\n",
    }
  })
}

test "fish that were harvested in withdrawal aren't given the next fish's date" with scenarios {
  files = Files {
    ..booked_farm(),
    stock: "{grown_fish}\n2027-01-05,P1,B,500,100",
    harvests: "2027-01-03,P1,all,done,",
  }

  with_farm(files, () => {
    expect run_command("check farm P1 2027-01-02")
      == blocked_on_the_2nd("The records give it no harvest date yet.")
    expect run_command("project farm").stdout.contains("""
      Pen  Earliest harvest  Fish  Biomass kg  Held up by
      P1   IN WITHDRAWAL                       A (X, 10 degree-days to go)
      P1   2027-01-05         500        50.0

      Harvests
      """)
  })
}

test "a pen that a transfer empties has no earliest harvest, even after a harvest" with scenarios {
  files = Files {
    ..booked_farm(),
    pens: "P1,0\nP2,0",
    transfers: "2027-01-05,P1,P2,all",
    temperatures: steady("*", 1, 5, 10),
    harvests: "2027-01-04,P1,400,planned,",
  }

  with_farm(files, () => {
    expect run_command("project farm --csv").stdout.lines()[1..]
      == """
        2027-01-01,P1,10,measured,1000,0,4000.0,4000.0,40.0,no,"BLOCKED by A (X, 20 degree-days to go)",,,0
        2027-01-02,P1,10,measured,1000,0,4000.0,4000.0,40.0,no,"BLOCKED by A (X, 20 degree-days to go)",,,0
        2027-01-03,P1,10,measured,1000,0,4000.0,4000.0,40.0,no,"BLOCKED by A (X, 10 degree-days to go)",,,0
        2027-01-04,P1,10,measured,1000,0,4000.0,4000.0,24.0,no,clear,,,400
        2027-01-05,P2,10,measured,600,0,4000.0,2400.0,24.0,no,clear,2027-01-05,no,0
        2027-01-06,P2,,,600,0,4000.0,2400.0,,no,clear,2027-01-05,no,0
        """.lines()
  })
}

test "the CSV shows a weekend's estimates, and the fish grow and eat by them" with scenarios {
  files = gappy_farm(steady("*", 1, 1, 10) + steady("*", 4, 4, 7))
  with_farm(files, () => {
    expect run_command("project farm --csv").stdout.lines()[1..]
      == """
        2027-01-01,P1,10,measured,1000,0,4000.0,4000.0,48.0,no,clear,2027-01-01,no,0
        2027-01-02,P1,9,estimate,1000,0,4040.0,4040.0,44.4,no,clear,2027-01-01,no,0
        2027-01-03,P1,8,estimate,1000,0,4076.4,4076.4,40.8,no,clear,2027-01-01,no,0
        2027-01-04,P1,7,measured,1000,0,4109.0,4109.0,37.0,no,clear,2027-01-01,no,0
        2027-01-05,P1,,,1000,0,4137.7,4137.7,,no,clear,2027-01-01,no,0
        """.lines()
  })
}

const gappy_farm_report: [u8] = embed "../test/gappy_farm.txt"

test "the report marks estimates, and notes them apart from a longer gap" with scenarios {
  with_farm(
    gappy_farm(steady("*", 1, 1, 10) + steady("*", 3, 3, 8) + steady("*", 12, 12, 8)),
    () => {
      expect run_command("project farm").stdout.bytes == gappy_farm_report
    },
  )
}

test "each pen has its own gaps, which a forecast can end" with scenarios {
  files = Files {
    ..gappy_farm("2027-01-01,*,8,measured\n2027-01-02,P1,9.001,measured\n2027-01-04,*,9,forecast"),
    pens: "P1,0\nP2,0",
    stock: "{grown_fish}\n2027-01-01,P2,B,500,2000",
  }

  with_farm(files, () => {
    expect run_command("project farm --csv").stdout.lines()[1..]
      == """
        2027-01-01,P1,8,measured,1000,0,4000.0,4000.0,40.0,no,clear,2027-01-01,no,0
        2027-01-02,P1,9.001,measured,1000,0,4032.0,4032.0,44.4,no,clear,2027-01-01,no,0
        2027-01-03,P1,9,estimate,1000,0,4068.3,4068.3,44.8,no,clear,2027-01-01,no,0
        2027-01-04,P1,9,forecast,1000,0,4104.9,4104.9,45.2,no,clear,2027-01-01,no,0
        2027-01-05,P1,,,1000,0,4141.9,4141.9,,no,clear,2027-01-01,no,0
        2027-01-01,P2,8,measured,500,0,2000.0,1000.0,10.0,no,clear,2027-01-01,no,0
        2027-01-02,P2,8.333,estimate,500,0,2016.0,1008.0,10.4,no,clear,2027-01-01,no,0
        2027-01-03,P2,8.667,estimate,500,0,2032.8,1016.4,10.8,no,clear,2027-01-01,no,0
        2027-01-04,P2,9,forecast,500,0,2050.4,1025.2,11.3,no,clear,2027-01-01,no,0
        2027-01-05,P2,,,500,0,2068.9,1034.4,,no,clear,2027-01-01,no,0
        """.lines()
  })
}

test "a gap may begin before the pen has fish, and with an empty cell" with scenarios {
  files = Files {
    ..gappy_farm("2027-01-01,*,0.5,measured\n2027-01-02,*,,measured\n2027-01-03,*,2.5,measured"),
    stock: "2027-01-02,P1,A,1000,4000",
  }

  with_farm(files, () => {
    expect run_command("project farm --csv").stdout.lines()[1..]
      == """
        2027-01-02,P1,1.5,estimate,1000,0,4000.0,4000.0,16.0,yes,clear,2027-01-02,no,0
        2027-01-03,P1,2.5,measured,1000,0,4008.0,4008.0,18.0,no,clear,2027-01-02,no,0
        2027-01-04,P1,,,1000,0,4018.0,4018.0,,no,clear,2027-01-02,no,0
        """.lines()
  })
}

const unread_farm_report: [u8] = embed "../test/unread_farm.txt"

test "an unread day needs no source, but a temperature does" with scenarios {
  temperatures = steady("*", 1, 3, 10) + "2027-01-04,*,,\n2027-01-05,*,,\n" + steady("*", 6, 9, 10)
  files = Files {
    ..gappy_farm(temperatures),
    growth: "1000,2,1,1\n1000,12,1,1\n6000,2,1,1\n6000,12,1,1",
  }

  with_farm(files, () => {
    write_file(
      "farm/treatments.csv",
      """
        pen,medicine,first_dose,last_dose,withdrawal_degree_days,notes
        P1,X,2027-01-01,2027-01-01,50,"hose, 6"", from 2026-12-30"
        """,
    )
    report = run_command("project farm")
    expect report.stderr == "" and report.exit_code == 0
    expect report.stdout.bytes == unread_farm_report

    unsourced = gappy_farm(steady("*", 1, 2, 10) + "2027-01-03,*,10,")
    write_file("farm/temperatures.csv", unsourced.text(:temperatures))
    stderr = "salmon: temperatures.csv, line 4: "
      + "source is empty, but must be one of the allowed values (measured, forecast)\n"
    expect run_command("check farm P1 2027-01-04") == CommandResult { exit_code: 2, stderr }
  })
}

test "a reader that goes away ends the tool with 141" with scenarios {
  with_farm(mixed_farm(), () => {
    process = start_command("project farm")
    process.close_output()
    expect process.wait_for_exit(1m) == 141
  })
}

// Changes one character of a file, or cuts the file off there.
test "a damaged file is refused or reported on, and never crashes the program" (
  damaged: Sheet,
  position: u16,
  new_byte: Ascii?,
) {
  files = each(mixed_farm(), harvested_farm())
  var bytes = copy files.text(damaged).bytes
  at = Int(position) % bytes.size
  if new_byte is some(byte) { bytes[at] = byte } else { bytes.truncate(at) }
  text = bytes.into_text() else panic("the files are ASCII")

  farm = Farm.read(
    sheet => if sheet == damaged { text } else { files.text(sheet) },
    _ => true,
  ) catch _ {
    return
  }

  projected = projection.project(farm) catch _ { return }
  expect summary.text(projected.outlooks).starts_with("Pen")
  expect harvest_list.text(outcome.list(projected)).contains("Total")
}
