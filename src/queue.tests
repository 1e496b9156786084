import ./helpers { Files, steady }
import ./projection { project }

// The lines of the first pen's harvests that are still waiting, and of those that lapsed.
fn unmade(files: Files) -> (List<Int>, List<Int>) {
  queue = project(files.farm()).queues[0]
  (queue.waiting.map(each => each.place.line), queue.lapsed.map(each => each.place.line))
}

test "a planned harvest waits for its date, and for its pen to clear even on a forecast" {
  files = Files {
    treatments: "P1,X,2027-01-01,2027-01-01,20",
    temperatures: steady("*", 1, 4, 10, each("measured", "forecast")),
  }

  expect Files { ..files, harvests: "2027-01-02,P1,7,planned," }.harvested() == [0, 0, 0, 7, 0]
  expect Files { ..files, harvests: "2027-01-05,P1,7,planned," }.harvested() == [0, 0, 0, 0, 7, 0]
}

test "a planned harvest waits out the day on which treated fish leave its pen" {
  files = Files {
    stock: "2027-01-01,P1,A,10,1000\n2027-01-01,P2,B,20,1000",
    treatments: "P1,X,2027-01-01,2027-01-01,20",
    transfers: "2027-01-02,P1,P3,all\n2027-01-02,P2,P1,all",
    harvests: "2027-01-01,P1,all,planned,",
  }

  expect files.harvested() == [0, 0, 20]
}

test "planned harvests go by date and then the file's order, one a day, and take what there is" {
  files = Files {
    harvests: "2027-01-02,P1,200,planned,\n2027-01-02,P1,900,planned,\n"
      + "2027-01-01,P1,50,planned,\n2027-01-01,P1,10,planned,",
    temperatures: steady("*", 1, 4, 10),
  }

  expect files.harvested() == [50, 10, 200, 740, 0]
  expect unmade(files) == ([], [])
}

test "a harvest that waits for weight holds up those behind it" {
  files = Files { harvests: "2027-01-01,P1,5,planned,1000.1\n2027-01-02,P1,5,planned," }
  expect files.harvested() == [0, 0, 0]
  expect unmade(files) == ([2, 3], [])
}

test "the weight that counts is the pen's mean, as the CSV rounds it" {
  (grams, least, fish) = each(
    ("4999.92", "4000", 5),  // The mean is 3,999.96.
    ("4999.88", "4000", 0),
    ("5000.08", "4000.03", 0),
    ("5000.2", "4000.1", 5),
  )
  files = Files {
    stock: "2027-01-01,P1,A,10,3000\n2027-01-01,P1,B,10,{grams}",
    harvests: "2027-01-01,P1,5,planned,{least}",
  }

  expect files.harvested() == [fish, 0]
}

test "a planned harvest follows the done ones, and leaves the day's dead" {
  files = Files { deaths: "2027-01-01,P1,10" }
  both = Files { ..files, harvests: "2027-01-01,P1,all,planned,\n2027-01-01,P1,250,done," }
  expect both.days()[0].harvests.map(taken => taken.fish) == [250, 740]
  expect unmade(Files { ..files, harvests: "2027-01-01,P1,5,planned,\n2027-01-01,P1,all,done," })
    == ([], [2])
}

test "planned harvests lapse when their pen ends a day empty, unless they're dated later" {
  files = Files {
    stock: "2027-01-01,P1,A,1000,1000\n2027-01-03,P1,Smolt,5000,100",
    harvests: "2027-01-01,P1,5,planned,4000\n2027-01-02,P1,5,planned,\n2027-01-03,P1,7,planned,",
  }

  emptied = each(
    Files { ..files, transfers: "2027-01-02,P1,P2,all" },
    Files { ..files, deaths: "2027-01-02,P1,1000" },
    Files { ..files, stock: "2027-01-03,P1,Smolt,5000,100" },
  )
  expect emptied.harvested() == [0, 0, 7, 0]
  expect unmade(emptied) == ([], [2, 3])
}

test "a weight that overflows is refused while a harvest waits for it" {
  files = Files { stock: "2027-01-01,P1,A,1000,1e308", harvests: "2027-01-01,P1,5,planned,1" }
  expect project(files.farm()) fails _
}
