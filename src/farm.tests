import ./helpers { Files, day, problem_with, steady }

test "the period runs to the day after the last record of any kind" {
  expect Files {}.farm().period() == (day(1), day(2))
  expect Files { temperatures: steady("*", -9, 9, 10) }.farm().period() == (day(1), day(10))
  expect Files { treatments: "P1,Slice,2026-12-30,2027-01-20,1" }.farm().period()
    == (day(-1), day(21))
  expect Files { harvests: "2027-01-09,P1,5,done,\n2026-12-30,P1,5,planned," }.farm().period()
    == (day(-1), day(10))
  expect problem_with(Files { stock: "9999-12-30,P1,A,10,1000", deaths: "9999-12-31,P1,1" })
    == "a record's date is too late: 9999-12-31"
}

test "a misspelled pen is refused in every file" {
  files = each(
    Files { stock: "2027-01-01,p2,A,1,1" },
    Files { deaths: "2027-01-01,p2,1" },
    Files { transfers: "2027-01-01,P1,p2,1" },
    Files { transfers: "2027-01-01,p2,P1,1" },
    Files { treatments: "p2,Slice,2027-01-01,2027-01-01,1" },
    Files { harvests: "2027-01-01,p2,1,planned," },
  )
  expect problem_with(files).ends_with(".csv, line 2: pen p2 isn't in pens.csv")
}

test "a line break that's missing anywhere in any file stops the run" {
  files = Files {
    stock: "2027-01-01,P1,A,1000,1000\n2027-01-01,P2,B,1000,1000",
    deaths: "2027-01-01,P1,1\n2027-01-02,P1,2",
    transfers: "2027-01-01,P1,P2,5\n2027-01-02,P2,P1,all",
    treatments: "P1,X,2027-01-01,2027-01-02,10\nP2,X,2027-01-01,2027-01-01,10",
    temperatures: "2027-01-01,*,10,measured\n2027-01-02,*,10,forecast",
    growth: "1000,10,0,1\n2000,10,0,1",
    harvests: "2027-01-01,P1,5,done,\n2027-01-02,P1,all,planned,4000",
  }

  expect problem_with(files) == "no problem"

  damaged = each(Sheet.all)
  (headings, cells) = (each("", ",", ",notes", ",vet,notes"), each("", ",", ",lice", ",Jo,lice"))
  lines = files.text(damaged).lines().map(line => "{line}")
  records = each(1..lines.size)
  joined = each(1..=records)
  var text = lines[0] + headings
  for at in 1..=records {
    text.add("{if at == joined { "" } else { "\n" }}{lines[at]}{cells}")
  }

  expect Farm.read(
    sheet => if sheet == damaged { text } else { files.text(sheet) },
    _ => true,
  ) fails Problem { .. }
}
