// What `harvests` prints, and its exit codes.
import server/scenarios { CommandResult, run_command, write_file }
import ../helpers { Files, steady }
import ../main { with_farm }
import ./farms { gappy_farm, grown_fish }

fn listed(exit_code: u8, rows: Str) -> CommandResult {
  header = "pen,booked,date,fish,biomass_kg,mean_g,status,held_up_by,days_without_growth"
  CommandResult { exit_code, stdout: "{header}\n{rows}\n" }
}

test "harvests lists each record in the file's order, with what held it up" with scenarios {
  files = Files {
    stock: "{grown_fish}\n2027-01-07,P1,Smolt,5000,100",
    treatments: "P1,X,2027-01-01,2027-01-01,20",
    temperatures: steady("*", 1, 7, 10),
    harvests: """
      2027-01-03,P1,400,planned,
      2027-01-02,P1,300,planned,
      2027-01-03,P1,400,planned,
      2027-01-04,P1,all,planned,
      """,
  }

  rows = """
    P1,2027-01-03,2027-01-05,400,1600.0,4000.0,clear,earlier harvest,0
    P1,2027-01-02,2027-01-04,300,1200.0,4000.0,clear,"A (X, 10 degree-days to go)",0
    P1,2027-01-03,2027-01-06,300,1200.0,4000.0,clear,earlier harvest,0
    P1,2027-01-04,,,,,lapsed,,
    """
  with_farm(files, () => { expect run_command("harvests farm") == listed(1, rows) })
}

test "a harvest waits for weight, but a block is named first" with scenarios {
  files = Files {
    stock: "{grown_fish}\n2027-01-01,P2,B,1000,4000\n2027-01-01,P3,C,1000,4000",
    treatments: "P3,X,2027-01-01,2027-01-01,35",
    temperatures: steady("*", 1, 3, 10),
    growth: "4000,10,10,1",
    harvests: """
      2027-01-01,P1,all,planned,4840
      2027-01-01,P2,all,planned,6000
      2027-01-02,P3,100,planned,6000
      """,
  }

  rows = """
    P1,2027-01-01,2027-01-03,1000,4840.0,4840.0,clear,weight,0
    P2,2027-01-01,,,,,waiting,weight,
    P3,2027-01-02,,,,,waiting,"C (X, 15 degree-days to go)",
    """
  with_farm(files, () => { expect run_command("harvests farm") == listed(1, rows) })
}

test "a harvest's weight can be reached on estimates, but not its clearance" with scenarios {
  files = Files {
    ..gappy_farm(steady("*", 1, 1, 10) + steady("*", 6, 6, 10)),
    harvests: "2027-01-02,P1,400,planned,4100",
  }

  with_farm(files, () => {
    expect run_command("harvests farm")
      == listed(1, "P1,2027-01-02,2027-01-04,400,1648.5,4121.2,clear,weight,0")

    treated = Files { treatments: "P1,X,2027-01-01,2027-01-01,20" }
    write_file("farm/treatments.csv", treated.text(:treatments))
    expect run_command("harvests farm")
      == listed(1, `P1,2027-01-02,,,,,waiting,"A (X, 10 degree-days to go)",`)
    expect run_command("check farm P1 2027-01-06") == CommandResult {
      exit_code: 1,
      stdout: "Pen P1 on 2027-01-06: BLOCKED by A (X, 20 degree-days to go).\n"
        + "The records give it no harvest date yet.\n",
    }
  })
}

test "a done harvest from a blocked pen is flagged, with every group" with scenarios {
  files = Files {
    stock: "2027-01-01,P1,A,1000,5000\n2027-01-01,P2,B,800,4000",
    deaths: "2027-01-03,P2,20",
    transfers: "2027-01-03,P1,P2,200",
    treatments: "P1,X,2027-01-01,2027-01-01,50\nP2,Y,2027-01-01,2027-01-01,15",
    temperatures: steady("*", 1, 3, 10),
    harvests: "2027-01-03,P2,all,done,",
  }

  row = "P2,2027-01-03,2027-01-03,980,4116.0,4200.0,IN WITHDRAWAL,"
    + `"A (X, 40 degree-days to go), B (Y, 5 degree-days to go)",0`
  with_farm(files, () => { expect run_command("harvests farm") == listed(1, row) })
}

test "harvests exits with 0 if all are on time and clear, or if there are none" with scenarios {
  files = Files {
    stock: grown_fish,
    deaths: "2027-01-09,P1,10",
    treatments: "P1,X,2027-01-01,2027-01-01,20",
    temperatures: steady("*", 1, 3, 10),
    harvests: "2027-01-09,P1,all,planned,\n2027-01-09,P1,250,done,",
  }

  rows = """
    P1,2027-01-09,2027-01-09,740,2960.0,4000.0,clear,,5
    P1,2027-01-09,2027-01-09,250,1000.0,4000.0,clear,,5
    """
  with_farm(files, () => {
    expect run_command("harvests farm") == listed(0, rows)
    expect run_command("check farm P1 2027-01-09").stdout.contains("with 1,000 fish")

    write_file("farm/harvests.csv", Files {}.text(:harvests))
    expect run_command("harvests farm") == CommandResult {
      stdout: "pen,booked,date,fish,biomass_kg,mean_g,status,held_up_by,days_without_growth\n",
    }
  })
}

test "a harvest on a forecast exits with 3, and so do the fish that follow it" with scenarios {
  files = Files {
    stock: "{grown_fish}\n2027-01-05,P1,B,500,3000",
    treatments: "P1,X,2027-01-01,2027-01-01,20",
    temperatures: steady("*", 1, 2, 10) + steady("*", 3, 5, 10, "forecast"),
    harvests: "2027-01-04,P1,all,planned,",
  }

  with_farm(files, () => {
    expect run_command("harvests farm")
      == listed(3, "P1,2027-01-04,2027-01-04,1000,4000.0,4000.0,clear on forecast,,0")
    expect run_command("check farm P1 2027-01-05") == CommandResult {
      exit_code: 3,
      stdout: "Pen P1 on 2027-01-05: clear on forecast, with 500 fish, 1,500.0 kg.\n",
    }

    write_file("farm/harvests.csv", files.text(:harvests) + "\n2027-01-04,P1,1,planned,")
    expect run_command("harvests farm").exit_code == 1
  })
}

test "harvests says how many days' growth is missing, and an emptied pen starts again"
    with scenarios {
  files = Files {
    ..gappy_farm(steady("*", 1, 2, 10)),
    stock: "{grown_fish}\n2027-01-07,P1,B,500,3000",
    harvests: """
      2027-01-03,P1,100,done,
      2027-01-06,P1,all,planned,
      2027-01-08,P1,100,planned,
      2027-01-09,P1,all,planned,5000
      """,
  }

  rows = """
    P1,2027-01-03,2027-01-03,100,408.0,4080.4,clear,,0
    P1,2027-01-06,2027-01-06,900,3672.4,4080.4,clear,,3
    P1,2027-01-08,2027-01-08,100,300.0,3000.0,clear,,1
    P1,2027-01-09,,,,,waiting,weight,
    """
  with_farm(files, () => { expect run_command("harvests farm") == listed(1, rows) })
}
