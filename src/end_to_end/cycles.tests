// Each cycle's earliest harvest, in all the places where it's printed.
import server/scenarios { CommandResult, run_command }
import ../helpers { Files, steady }
import ../main { with_farm }
import ./farms { grown_fish }

// P1 clears on the 4th, and all of it is booked for the 5th.
fn booked_farm() -> Files {
  Files {
    pens: "P1,0",
    stock: grown_fish,
    treatments: "P1,X,2027-01-01,2027-01-01,20",
    temperatures: steady("*", 1, 7, 10),
    growth: "100,4,0,1\n100,12,0,1\n6000,4,0,1\n6000,12,0,1",
    harvests: "2027-01-05,P1,all,planned,",
  }
}

fn blocked_on_the_2nd(advice: Str) -> CommandResult {
  stdout = "Pen P1 on 2027-01-02: BLOCKED by A (X, 20 degree-days to go).\n{advice}\n"
  CommandResult { exit_code: 1, stdout }
}

const booked_farm_report: [u8] = embed "../../test/booked_farm.txt"

test "booking a whole pen keeps its earliest harvest" with scenarios {
  with_farm(booked_farm(), () => {
    expect run_command("check farm P1 2027-01-02")
      == blocked_on_the_2nd("Its earliest harvest is 2027-01-04.")
    expect run_command("project farm").stdout.bytes == booked_farm_report
  })
}

test "a harvest that leaves only the day's dead ends the cycle" with scenarios {
  files = Files {
    ..booked_farm(),
    stock: "{grown_fish}\n2027-01-07,P1,B,500,100",
    deaths: "2027-01-04,P1,5",
    temperatures: steady("*", 1, 2, 10) + steady("*", 3, 7, 10, "forecast"),
    harvests: "2027-01-02,P1,all,planned,",
  }

  with_farm(files, () => {
    expect run_command("check farm P1 2027-01-02")
      == blocked_on_the_2nd("Its earliest harvest is 2027-01-04 (forecast).")
  })
}

test "the fish that follow a harvest have their own date and mark" with scenarios {
  files = Files {
    ..booked_farm(),
    stock: "{grown_fish}\n2027-01-06,P1,B,500,100",
    treatments: "P1,X,2027-01-01,2027-01-01,20\nP1,Y,2027-01-07,2027-01-07,10",
    temperatures: steady("*", 1, 7, 10) + steady("*", 8, 9, 10, "forecast"),
    harvests: "2027-01-05,P1,1000,done,",
  }

  with_farm(files, () => {
    expect run_command("project farm --csv").stdout.lines()[1..]
      == """
        2027-01-01,P1,10,measured,1000,0,4000.0,4000.0,40.0,no,"BLOCKED by A (X, 20 degree-days to go)",2027-01-04,no,0
        2027-01-02,P1,10,measured,1000,0,4000.0,4000.0,40.0,no,"BLOCKED by A (X, 20 degree-days to go)",2027-01-04,no,0
        2027-01-03,P1,10,measured,1000,0,4000.0,4000.0,40.0,no,"BLOCKED by A (X, 10 degree-days to go)",2027-01-04,no,0
        2027-01-04,P1,10,measured,1000,0,4000.0,4000.0,40.0,no,clear,2027-01-04,no,0
        2027-01-05,P1,10,measured,1000,0,4000.0,4000.0,0.0,no,clear,2027-01-04,no,1000
        2027-01-06,P1,10,measured,500,0,100.0,50.0,0.5,no,clear,2027-01-09,yes,0
        2027-01-07,P1,10,measured,500,0,100.0,50.0,0.5,no,"BLOCKED by B (Y, 10 degree-days to go)",2027-01-09,yes,0
        2027-01-08,P1,10,forecast,500,0,100.0,50.0,0.5,no,"BLOCKED by B (Y, 10 degree-days to go)",2027-01-09,yes,0
        2027-01-09,P1,10,forecast,500,0,100.0,50.0,0.5,no,clear on forecast,2027-01-09,yes,0
        2027-01-10,P1,,,500,0,100.0,50.0,,no,clear on forecast,2027-01-09,yes,0
        """.lines()

    expect run_command("check farm P1 2027-01-07") == CommandResult {
      exit_code: 1,
      stdout: "Pen P1 on 2027-01-07: BLOCKED by B (Y, 10 degree-days to go).\n"
        + "Its earliest harvest is 2027-01-09 (forecast).\n",
    }
  })
}

test "fish that were harvested in withdrawal aren't given the next fish's date" with scenarios {
  files = Files {
    ..booked_farm(),
    stock: "{grown_fish}\n2027-01-05,P1,B,500,100",
    harvests: "2027-01-03,P1,all,done,",
  }

  with_farm(files, () => {
    expect run_command("check farm P1 2027-01-02")
      == blocked_on_the_2nd("The records give it no harvest date yet.")
    expect run_command("project farm").stdout.contains("""
      Pen  Earliest harvest  Fish  Biomass kg  Held up by
      P1   IN WITHDRAWAL                       A (X, 10 degree-days to go)
      P1   2027-01-05         500        50.0

      Harvests
      """)
  })
}

test "a pen that a transfer empties has no earliest harvest, even after a harvest" with scenarios {
  files = Files {
    ..booked_farm(),
    pens: "P1,0\nP2,0",
    transfers: "2027-01-05,P1,P2,all",
    temperatures: steady("*", 1, 5, 10),
    harvests: "2027-01-04,P1,400,planned,",
  }

  with_farm(files, () => {
    expect run_command("project farm --csv").stdout.lines()[1..]
      == """
        2027-01-01,P1,10,measured,1000,0,4000.0,4000.0,40.0,no,"BLOCKED by A (X, 20 degree-days to go)",,,0
        2027-01-02,P1,10,measured,1000,0,4000.0,4000.0,40.0,no,"BLOCKED by A (X, 20 degree-days to go)",,,0
        2027-01-03,P1,10,measured,1000,0,4000.0,4000.0,40.0,no,"BLOCKED by A (X, 10 degree-days to go)",,,0
        2027-01-04,P1,10,measured,1000,0,4000.0,4000.0,24.0,no,clear,,,400
        2027-01-05,P2,10,measured,600,0,4000.0,2400.0,24.0,no,clear,2027-01-05,no,0
        2027-01-06,P2,,,600,0,4000.0,2400.0,,no,clear,2027-01-05,no,0
        """.lines()
  })
}
