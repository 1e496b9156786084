// The days as `project --csv` prints them.
import server/scenarios { CommandResult, run_command }
import ../helpers { Files, steady }
import ../main { with_farm }
import ./farms { gappy_farm, grown_fish, no_growth }

// The CSV library quotes every cell of a row that has a minus sign, to guard against formulas.
test "project prints the days as CSV" with scenarios {
  files = Files {
    treatments: "P1,Slice,2027-01-01,2027-01-01,5",
    temperatures: steady("P1", 1, 1, -1) + steady("P1", 2, 2, 10, "forecast"),
  }

  with_farm(files, () => {
    expect run_command("project farm --csv").stdout == """
      date,pen,temp_c,source,fish,deaths,mean_g,biomass_kg,feed_kg,outside_table,harvest,earliest_harvest,earliest_on_forecast,harvested
      "2027-01-01","P1","-1","measured","1000","0","1000.0","1000.0","10.0","yes","BLOCKED by A (Slice, 5 degree-days to go)","2027-01-03","yes","0"
      2027-01-02,P1,10,forecast,1000,0,1000.0,1000.0,10.0,no,"BLOCKED by A (Slice, 5 degree-days to go)",2027-01-03,yes,0
      2027-01-03,P1,,,1000,0,1000.0,1000.0,,no,clear on forecast,2027-01-03,yes,0

      """
  })
}

test "every pen is printed, with its own figures and its own earliest harvest" with scenarios {
  files = Files {
    stock: "2027-01-01,P1,A,100,2000\n2027-01-01,P2,B,300,3000\n2027-01-01,P3,C,500,4000",
    deaths: "2027-01-01,P2,7",
    treatments: "P2,Slice,2027-01-01,2027-01-01,5\nP3,Slice,2027-01-01,2027-01-01,0",
    temperatures: steady("*", 1, 1, 10),
    growth: "1000,10,0,1\n4000,10,0,1",
  }

  with_farm(files, () => {
    expect run_command("project farm --csv").stdout.lines()[1..] == [
      "2027-01-01,P1,10,measured,100,0,2000.0,200.0,2.0,no,clear,2027-01-01,no,0",
      "2027-01-02,P1,,,100,0,2000.0,200.0,,no,clear,2027-01-01,no,0",
      `2027-01-01,P2,10,measured,300,7,3000.0,900.0,9.0,no,"BLOCKED by B (Slice, 5 degree-days to go)",,,0`,
      `2027-01-02,P2,,,293,0,3000.0,879.0,,no,"BLOCKED by B (Slice, 5 degree-days to go)",,,0`,
      `2027-01-01,P3,10,measured,500,0,4000.0,2000.0,20.0,no,"BLOCKED by C (Slice, 0 degree-days to go)",2027-01-02,no,0`,
      "2027-01-02,P3,,,500,0,4000.0,2000.0,,no,clear,2027-01-02,no,0",
    ]

    expect run_command("project farm").stdout.lines().filter(line => line.starts_with("Pen P"))
      == ["Pen P1", "Pen P2", "Pen P3"]
  })
}

test "the CSV says whether each pen's earliest harvest rests on a forecast" with scenarios {
  files = Files {
    stock: "2027-01-01,P1,A,1000,4000\n2027-01-01,P2,B,1000,4000\n2027-01-01,P3,C,1000,4000",
    treatments: [(1, 15), (2, 20), (3, 30)]
      .map(((pen, owed)) => "P{pen},X,2027-01-01,2027-01-01,{owed}")
      .join("\n"),
    temperatures: steady("*", 1, 3, 10) + """
      2027-01-02,P1,6,forecast
      2027-01-02,P2,10,forecast
      2027-01-03,P2,12,forecast
      2027-01-02,P3,12,measured
      2027-01-02,P3,6,forecast
      2027-01-03,*,4,forecast
      """,
    growth: "4000,4,0,0.4\n4000,12,0,1.2",
  }

  with_farm(files, () => {
    expect run_command("project farm --csv").stdout.lines()[1..]
      == """
        2027-01-01,P1,10,measured,1000,0,4000.0,4000.0,40.0,no,"BLOCKED by A (X, 15 degree-days to go)",2027-01-04,yes,0
        2027-01-02,P1,6,forecast,1000,0,4000.0,4000.0,24.0,no,"BLOCKED by A (X, 15 degree-days to go)",2027-01-04,yes,0
        2027-01-03,P1,10,measured,1000,0,4000.0,4000.0,40.0,no,"BLOCKED by A (X, 9 degree-days to go)",2027-01-04,yes,0
        2027-01-04,P1,,,1000,0,4000.0,4000.0,,no,clear on forecast,2027-01-04,yes,0
        2027-01-01,P2,10,measured,1000,0,4000.0,4000.0,40.0,no,"BLOCKED by B (X, 20 degree-days to go)",2027-01-04,no,0
        2027-01-02,P2,10,measured,1000,0,4000.0,4000.0,40.0,no,"BLOCKED by B (X, 20 degree-days to go)",2027-01-04,no,0
        2027-01-03,P2,10,measured,1000,0,4000.0,4000.0,40.0,no,"BLOCKED by B (X, 10 degree-days to go)",2027-01-04,no,0
        2027-01-04,P2,,,1000,0,4000.0,4000.0,,no,clear,2027-01-04,no,0
        2027-01-01,P3,10,measured,1000,0,4000.0,4000.0,40.0,no,"BLOCKED by C (X, 30 degree-days to go)",,,0
        2027-01-02,P3,12,measured,1000,0,4000.0,4000.0,48.0,no,"BLOCKED by C (X, 30 degree-days to go)",,,0
        2027-01-03,P3,10,measured,1000,0,4000.0,4000.0,40.0,no,"BLOCKED by C (X, 18 degree-days to go)",,,0
        2027-01-04,P3,,,1000,0,4000.0,4000.0,,no,"BLOCKED by C (X, 8 degree-days to go)",,,0
        """.lines()
  })
}

test "the CSV shows each day's harvest, and the feed of the fish that remain" with scenarios {
  files = Files {
    pens: "P1,10",
    stock: "2027-01-01,P1,A,600,5000\n2027-01-01,P1,B,400,2500",
    temperatures: steady("*", 1, 3, 10),
    growth: "1000,10,0,1\n6000,10,0,1",
    harvests: "2027-01-01,P1,500,done,\n2027-01-03,P1,all,planned,4000",
  }

  with_farm(files, () => {
    expect run_command("project farm --csv").stdout.lines()[1..] == [
      "2027-01-01,P1,10,measured,1000,50,4000.0,4000.0,20.0,no,clear,2027-01-01,no,500",
      "2027-01-02,P1,10,measured,450,45,4000.0,1800.0,18.0,no,clear,2027-01-01,no,0",
      "2027-01-03,P1,10,measured,405,0,4000.0,1620.0,0.0,no,clear,2027-01-01,no,405",
    ]
  })
}

test "the CSV shows a weekend's estimates, and the fish grow and eat by them" with scenarios {
  files = gappy_farm(steady("*", 1, 1, 10) + steady("*", 4, 4, 7))
  with_farm(files, () => {
    expect run_command("project farm --csv").stdout.lines()[1..]
      == """
        2027-01-01,P1,10,measured,1000,0,4000.0,4000.0,48.0,no,clear,2027-01-01,no,0
        2027-01-02,P1,9,estimate,1000,0,4040.0,4040.0,44.4,no,clear,2027-01-01,no,0
        2027-01-03,P1,8,estimate,1000,0,4076.4,4076.4,40.8,no,clear,2027-01-01,no,0
        2027-01-04,P1,7,measured,1000,0,4109.0,4109.0,37.0,no,clear,2027-01-01,no,0
        2027-01-05,P1,,,1000,0,4137.7,4137.7,,no,clear,2027-01-01,no,0
        """.lines()
  })
}

test "each pen has its own gaps, which a forecast can end" with scenarios {
  files = Files {
    ..gappy_farm("2027-01-01,*,8,measured\n2027-01-02,P1,9.001,measured\n2027-01-04,*,9,forecast"),
    pens: "P1,0\nP2,0",
    stock: "{grown_fish}\n2027-01-01,P2,B,500,2000",
  }

  with_farm(files, () => {
    expect run_command("project farm --csv").stdout.lines()[1..]
      == """
        2027-01-01,P1,8,measured,1000,0,4000.0,4000.0,40.0,no,clear,2027-01-01,no,0
        2027-01-02,P1,9.001,measured,1000,0,4032.0,4032.0,44.4,no,clear,2027-01-01,no,0
        2027-01-03,P1,9,estimate,1000,0,4068.3,4068.3,44.8,no,clear,2027-01-01,no,0
        2027-01-04,P1,9,forecast,1000,0,4104.9,4104.9,45.2,no,clear,2027-01-01,no,0
        2027-01-05,P1,,,1000,0,4141.9,4141.9,,no,clear,2027-01-01,no,0
        2027-01-01,P2,8,measured,500,0,2000.0,1000.0,10.0,no,clear,2027-01-01,no,0
        2027-01-02,P2,8.333,estimate,500,0,2016.0,1008.0,10.4,no,clear,2027-01-01,no,0
        2027-01-03,P2,8.667,estimate,500,0,2032.8,1016.4,10.8,no,clear,2027-01-01,no,0
        2027-01-04,P2,9,forecast,500,0,2050.4,1025.2,11.3,no,clear,2027-01-01,no,0
        2027-01-05,P2,,,500,0,2068.9,1034.4,,no,clear,2027-01-01,no,0
        """.lines()
  })
}

test "a gap may begin before the pen has fish, and with an empty cell" with scenarios {
  files = Files {
    ..gappy_farm("2027-01-01,*,0.5,measured\n2027-01-02,*,,measured\n2027-01-03,*,2.5,measured"),
    stock: "2027-01-02,P1,A,1000,4000",
  }

  with_farm(files, () => {
    expect run_command("project farm --csv").stdout.lines()[1..]
      == """
        2027-01-02,P1,1.5,estimate,1000,0,4000.0,4000.0,16.0,yes,clear,2027-01-02,no,0
        2027-01-03,P1,2.5,measured,1000,0,4008.0,4008.0,18.0,no,clear,2027-01-02,no,0
        2027-01-04,P1,,,1000,0,4018.0,4018.0,,no,clear,2027-01-02,no,0
        """.lines()
  })
}

test "the CSV shows that only an estimated frost changes what is owed" with scenarios {
  files = Files {
    pens: "P1,0",
    stock: grown_fish,
    treatments: "P1,X,2027-01-01,2027-01-01,2",
    temperatures: steady("*", 1, 1, -2) + steady("*", 5, 5, 2) + steady("*", 6, 6, 1),
    growth: no_growth,
  }

  with_farm(files, () => {
    stdout = """
      date,pen,temp_c,source,fish,deaths,mean_g,biomass_kg,feed_kg,outside_table,harvest,earliest_harvest,earliest_on_forecast,harvested
      "2027-01-01","P1","-2","measured","1000","0","4000.0","4000.0","40.0","no","BLOCKED by A (X, 2 degree-days to go)","2027-01-07","no","0"
      "2027-01-02","P1","-1","estimate","1000","0","4000.0","4000.0","40.0","no","BLOCKED by A (X, 2 degree-days to go)","2027-01-07","no","0"
      2027-01-03,P1,0,estimate,1000,0,4000.0,4000.0,40.0,no,"BLOCKED by A (X, 3 degree-days to go)",2027-01-07,no,0
      2027-01-04,P1,1,estimate,1000,0,4000.0,4000.0,40.0,no,"BLOCKED by A (X, 3 degree-days to go)",2027-01-07,no,0
      2027-01-05,P1,2,measured,1000,0,4000.0,4000.0,40.0,no,"BLOCKED by A (X, 3 degree-days to go)",2027-01-07,no,0
      2027-01-06,P1,1,measured,1000,0,4000.0,4000.0,40.0,no,"BLOCKED by A (X, 1 degree-days to go)",2027-01-07,no,0
      2027-01-07,P1,,,1000,0,4000.0,4000.0,,no,clear,2027-01-07,no,0

      """
    expect run_command("project farm --csv") == CommandResult { stdout }
  })
}
