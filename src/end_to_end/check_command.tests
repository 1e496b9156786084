// What `check` prints, and its exit codes.
import server/scenarios { CommandResult, run_command, write_file }
import ../helpers { Files, day, steady }
import ../main { with_farm }
import ./farms { gappy_farm, grown_fish, mixed_farm, no_growth, two_pens }

test "check allows a harvest only on a clear day" with scenarios {
  with_farm(mixed_farm(), () => {
    expect run_command("check farm P1 2027-01-04") == CommandResult {
      exit_code: 3,
      stdout: "Pen P1 on 2027-01-04: clear on forecast, with 900 fish, 955.1 kg.\n",
    }

    expect run_command("check farm P1 2027-01-03") == CommandResult {
      exit_code: 1,
      stdout: "Pen P1 on 2027-01-03: BLOCKED by A (Slice, 10 degree-days to go).\n"
        + "Its earliest harvest is 2027-01-04 (forecast).\n",
    }

    expect run_command("check farm P3 2027-01-03")
      == CommandResult { exit_code: 1, stdout: "Pen P3 on 2027-01-03: no fish on record.\n" }
    expect run_command("check farm P4 2027-01-03")
      == CommandResult { exit_code: 2, stderr: "salmon: pens.csv: there's no pen P4\n" }
    expect run_command("check farm P1 2027-02-30").exit_code == 2
  })
}

test "check and the summary name every group that blocks a pen, the longest first" with scenarios {
  // Each group is dosed in a pen of its own, and then they all join the untreated A.
  files = Files {
    pens: "P1,0\nP2,0\nP3,0\nP4,0\nP5,0",
    stock: [(1, "A"), (2, "B"), (3, "C"), (4, "D"), (5, "E")]
      .map(((pen, group)) => "2027-01-01,P{pen},{group},10,1000")
      .join("\n"),
    treatments: [(2, 20), (3, 40), (4, 10), (5, 30)]
      .map(((pen, owed)) => "P{pen},Slice,2027-01-01,2027-01-01,{owed}")
      .join("\n"),
    transfers: [2, 3, 4, 5].map(pen => "2027-01-02,P{pen},P1,all").join("\n"),
  }

  groups = "C (Slice, 40 degree-days to go), E (Slice, 30 degree-days to go), "
    + "B (Slice, 20 degree-days to go), D (Slice, 10 degree-days to go)"
  with_farm(files, () => {
    expect run_command("check farm P1 2027-01-02") == CommandResult {
      exit_code: 1,
      stdout: "Pen P1 on 2027-01-02: BLOCKED by {groups}.\n"
        + "The records give it no harvest date yet.\n",
    }

    expect run_command("project farm").stdout.contains("  {groups}\nP2   none: empty\n")
  })
}

test "check exits with 3 until measured days alone clear the pen" with scenarios {
  files = Files {
    treatments: "P1,X,2027-01-01,2027-01-01,25",
    temperatures: steady("*", 1, 4, 10) + steady("P1", 2, 2, 6, "forecast"),
  }

  on_forecast = "clear on forecast, with 1,000 fish, 1,000.0 kg"
  with_farm(files, () => {
    expect run_command("check farm P1 2027-01-05")
      == CommandResult { exit_code: 3, stdout: "Pen P1 on 2027-01-05: {on_forecast}.\n" }
    expect run_command("check farm P1 2028-01-01") == CommandResult {
      exit_code: 3,
      stdout: "Pen P1 on 2028-01-01: {on_forecast} as of 2027-01-05, where the projection ends.\n",
    }

    write_file("farm/temperatures.csv", files.text(:temperatures) + steady("*", 5, 5, 5))
    expect run_command("check farm P1 2027-01-05").exit_code == 3
    expect run_command("check farm P1 2027-01-06")
      == CommandResult { stdout: "Pen P1 on 2027-01-06: clear, with 1,000 fish, 1,000.0 kg.\n" }
    expect run_command("check farm P1 2028-01-01").exit_code == 0
  })
}

test "a cold pen isn't credited with the farm's warmer water" with scenarios {
  files = Files {
    treatments: "P1,X,2027-01-01,2027-01-01,30",
    temperatures: steady("*", 1, 4, 10) + steady("P1", 2, 4, 6, "forecast"),
  }

  with_farm(files, () => {
    expect run_command("check farm P1 2027-01-05") == CommandResult {
      exit_code: 1,
      stdout: "Pen P1 on 2027-01-05: BLOCKED by A (X, 12 degree-days to go).\n"
        + "The records give it no harvest date yet.\n",
    }
  })
}

test "check counts no day outside the records" with scenarios {
  with_farm(mixed_farm(), () => {
    expect run_command("check farm P2 9999-12-31") == CommandResult {
      exit_code: 1,
      stdout: "Pen P2 on 9999-12-31: BLOCKED by A (Slice, 11.75 degree-days to go).\n"
        + "The records give it no harvest date yet.\n",
    }

    expect run_command("check farm P1 2027-06-01").stdout
      .ends_with("974.2 kg as of 2027-01-05, where the projection ends.\n")
    expect run_command("check farm P2 2026-12-31")
      == CommandResult { exit_code: 1, stdout: "Pen P2 on 2026-12-31: no fish on record.\n" }
  })
}

test "check says how many days' growth is missing, even if it's from another pen" with scenarios {
  files = Files {
    ..gappy_farm(steady("P1", 1, 1, 10) + steady("P2", 1, 4, 10)),
    pens: "P1,0\nP2,0",
    stock: two_pens,
    transfers: "2027-01-04,P1,P2,500",
    harvests: "2027-01-07,P2,all,planned,",
  }

  with_farm(files, () => {
    expect run_command("check farm P2 2027-01-07") == CommandResult {
      stdout: "Pen P2 on 2027-01-07: clear, with 1,500 fish, 6,202.6 kg.\n"
        + "Days without growth, for lack of a temperature: 4.\n",
    }
  })
}

test "the fish grow through a gap of seven days, but not one of eight" with scenarios {
  (last, weight) = each(
    (9, "4,374.7 kg."),
    (10, "4,080.4 kg.\nDays without growth, for lack of a temperature: 8."),
  )
  date = day(last + 1)
  with_farm(gappy_farm(steady("*", 1, 1, 10) + steady("*", last, last, 10)), () => {
    expect run_command("check farm P1 {date}")
      == CommandResult { stdout: "Pen P1 on {date}: clear, with 1,000 fish, {weight}\n" }
  })
}

test "check blocks a refilled pen on the day that its treated fish leave" with scenarios {
  files = Files {
    stock: "{grown_fish}\n2027-01-01,P2,B,500,3000",
    transfers: "2027-01-02,P1,P3,all\n2027-01-02,P2,P1,all",
    treatments: "P1,X,2027-01-01,2027-01-01,50",
    temperatures: steady("*", 1, 3, 10),
    growth: no_growth,
  }

  with_farm(files, () => {
    stdout = """
      Pen P1 on 2027-01-02: BLOCKED by A (X, 50 degree-days to go).
      Its earliest harvest is 2027-01-03.

      """
    expect run_command("check farm P1 2027-01-02") == CommandResult { exit_code: 1, stdout }
  })
}

test "check counts frosts in a repeated course while more is owed" with scenarios {
  files = Files {
    pens: "P1,0",
    stock: grown_fish,
    treatments: "P1,X,2027-01-01,2027-01-01,10\nP1,X,2027-01-03,2027-01-09,10",
    temperatures: steady("*", 1, 9, -1) + steady("*", 10, 12, 6),
    growth: no_growth,
  }

  with_farm(files, () => {
    stdout = """
      Pen P1 on 2027-01-10: BLOCKED by A (X, 18 degree-days to go).
      Its earliest harvest is 2027-01-13.

      """
    expect run_command("check farm P1 2027-01-10") == CommandResult { exit_code: 1, stdout }
  })
}

test "check finds no fish before the starting count" with scenarios {
  temperatures = steady("*", 1, 2, 10)
  with_farm(Files { pens: "P1,0", stock: grown_fish, temperatures, growth: no_growth }, () => {
    expect run_command("check farm P1 2026-12-31")
      == CommandResult { exit_code: 1, stdout: "Pen P1 on 2026-12-31: no fish on record.\n" }
  })
}
