// Mistakes in the files, which stop the run.
import server/scenarios { CommandResult, run_command, write_file }
import ../helpers { Files, steady }
import ../main { with_farm }
import ../sheet { Sheet }
import ./farms { grown_fish, no_growth, two_pens }

fn refusal_of_quote(place: Str) -> CommandResult {
  stderr =
    "salmon: {place}: a quote isn't closed on this line, and a cell can't hold a line break\n"
  CommandResult { exit_code: 2, stderr }
}

fn refusal_of_heading(sheet: Sheet) -> CommandResult {
  stderr = "salmon: {sheet.file_name()}, line 1: a heading can't have a date in it. "
    + "If that's a record, put it on a line of its own, below the header.\n"
  CommandResult { exit_code: 2, stderr }
}

fn refusal_of_jump(dates: Str) -> CommandResult {
  stderr = "salmon: {dates} are more than 180 days apart, with no record between them. "
    + "If both dates are right, add temperatures between them.\n"
  CommandResult { exit_code: 2, stderr }
}

test "a bad record stops the run before anything is printed" with scenarios {
  with_farm(Files { transfers: "2027-01-02,P1,P2,1001" }, () => {
    stderr = "salmon: transfers.csv, line 2: can't move 1001 fish, as pen P1 has 1000 by then\n"
    expect run_command("project farm") == CommandResult { exit_code: 2, stderr }
  })
}

test "a harvest that can't have happened stops every command" with scenarios {
  with_farm(Files { deaths: "2027-01-02,P1,10", harvests: "2027-01-02,P1,991,done," }, () => {
    stderr =
      "salmon: harvests.csv, line 2: can't harvest 991 fish, as pen P1 has 990 alive by then\n"
    expect run_command(each("harvests farm", "project farm", "check farm P2 2027-01-01"))
      == CommandResult { exit_code: 2, stderr }
  })
}

test "a dose can't vanish between two ditto marks" with scenarios {
  with_farm(Files {}, () => {
    write_file(
      "farm/treatments.csv",
      """
        pen,medicine,first_dose,last_dose,withdrawal_degree_days,vet
        P1,Salmosan,2026-12-01,2026-12-01,0,Ann
        P1,Salmosan,2026-12-15,2026-12-15,0,"
        P1,Slice,2026-12-30,2026-12-30,175,"
        """,
    )
    expect run_command("check farm P1 2027-01-01") == refusal_of_quote("treatments.csv, line 3")
  })
}

test "a dose can't vanish between ditto marks in three columns" with scenarios {
  files = Files { pens: "P1,0\nP2,0\nP4,0", stock: "{two_pens}\n2027-01-01,P4,C,1000,4000" }
  with_farm(files, () => {
    write_file(
      "farm/treatments.csv",
      """
        pen,medicine,first_dose,last_dose,withdrawal_degree_days,vet,batch,reason
        P1,X,2027-01-01,2027-01-03,175,V1,B17,lice
        P2,X,2027-01-01,2027-01-03,175,",","
        P4,X,2027-01-01,2027-01-03,175,",","
        """,
    )
    expect run_command("check farm P4 2027-01-04") == refusal_of_quote("treatments.csv, line 3")
  })
}

test "a transfer can't vanish between a ditto mark and an inch mark" with scenarios {
  with_farm(Files { stock: two_pens, treatments: "P1,X,2027-01-01,2027-01-01,175" }, () => {
    write_file(
      "farm/transfers.csv",
      """
        date,from,to,count,notes
        2027-01-02,P2,P1,100,"
        2027-01-03,P1,P2,500,hose, 6"
        """,
    )
    expect run_command("check farm P2 2027-01-04") == refusal_of_quote("transfers.csv, line 2")
  })
}

test "a first dose or transfer can't vanish into the header" with scenarios {
  (sheet, record) = each(
    (Sheet.treatments, "P2,X,2027-01-01,2027-01-03,175,lice"),
    (Sheet.transfers, "2027-01-03,P1,P2,500,graded"),
  )
  with_farm(Files { stock: two_pens, treatments: "P1,X,2027-01-01,2027-01-01,175" }, () => {
    write_file("farm/{sheet.file_name()}", "{Files {}.text(sheet).trim()},notes{record}\n")
    expect run_command("check farm P2 2027-01-04") == refusal_of_heading(sheet)
  })
}

test "a harvests.csv with no header isn't taken for a missing one" with scenarios {
  with_farm(Files {}, () => {
    write_file("farm/harvests.csv", "2027-01-01,P1,all,done,\n")
    expect run_command("project farm") == refusal_of_heading(:harvests)
  })
}

test "a mistyped year stops the run, and can't hide a dose or clear it early" with scenarios {
  (dose, jump) = each(
    (
      "P1,X,2072-01-01,2072-01-02,175",
      "2027-01-04 (temperatures.csv, line 5) and 2072-01-01 (treatments.csv, line 2)",
    ),
    (
      "P1,X,2026-01-03,2026-01-03,25",
      "2026-01-03 (treatments.csv, line 2) and 2027-01-01 (stock.csv, line 2)",
    ),
  )
  with_farm(Files { treatments: dose, temperatures: steady("*", 1, 4, 10) }, () => {
    expect run_command(
      each("check farm P1 2027-01-04", "project farm", "project farm --csv", "harvests farm")
    ) == refusal_of_jump(jump)
  })
}

test "a jump of 180 days is accepted, and so is a far date with no temperature" with scenarios {
  january = steady("*", 1, 4, 10)
  with_farm(
    Files { temperatures: january + "2027-07-03,*,10,forecast\n2072-01-01,*,,forecast" },
    () => {
      expect run_command("check farm P1 2029-01-01") == CommandResult {
        stdout: "Pen P1 on 2029-01-01: clear, with 1,000 fish, 1,000.0 kg as of 2027-07-04, "
          + "where the projection ends.\nDays without growth, for lack of a temperature: 179.\n",
      }
    },
  )
}

test "a jump of 181 days is refused, even with an empty temperature in it" with scenarios {
  january = steady("*", 1, 4, 10)
  with_farm(
    Files { temperatures: january + "2027-04-10,*,,forecast\n2027-07-04,*,10,forecast" },
    () => {
      expect run_command("check farm P1 2027-01-04") == refusal_of_jump(
        "2027-01-04 (temperatures.csv, line 5) and 2027-07-04 (temperatures.csv, line 7)"
      )
    },
  )
}

test "a course that goes on in an emptied pen stops the run" with scenarios {
  files = Files {
    pens: "P1,0\nP2,0",
    stock: grown_fish,
    transfers: "2027-01-02,P1,P2,all",
    treatments: "P1,X,2027-01-01,2027-01-03,20",
    temperatures: steady("*", 1, 4, 10),
    growth: no_growth,
  }

  with_farm(files, () => {
    stderr = "salmon: treatments.csv, line 2: pen P1 has no fish to dose on 2027-01-03\n"
    expect run_command("check farm P2 2027-01-04") == CommandResult { exit_code: 2, stderr }
  })
}
