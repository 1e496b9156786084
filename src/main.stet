// The command: reads a farm's folder, and prints what's asked for.
import cli
import io
import system
import time { Date }
import ./harvest_check
import ./daily
import ./farm { Farm }
import ./harvest_list
import ./outcome { Outcome }
import ./projection { Projection }
import ./sheet { Problem, Sheet }
import ./summary
import ./timeline

// Projects each salmon pen's biomass and feed, and blocks its harvest until every group in it has
// cleared its medication. FOLDER holds pens.csv, stock.csv, deaths.csv, transfers.csv,
// treatments.csv, temperatures.csv and growth.csv, and harvests.csv if there are any harvests.
type Command =
  // print each pen's days and earliest harvest, and any harvests
  | project(folder: cli.File, Output)
  // say whether PEN may be harvested on DATE, and exit with:
  // 0 if measured days alone clear it
  // 1 if it's blocked or empty
  // 2 for a mistake in the files or the command
  // 3 if it's clear only on a forecast
  | check(folder: cli.File, pen: Text, date: Date)
  // print each done or planned harvest's date and yield as CSV, and exit with:
  // 0 if all are on time, and measured days alone clear them
  // 1 if any is late, lapsed, waiting or in withdrawal
  // 2 for a mistake in the files or the command
  // 3 if all are on time, but one is clear only on a forecast
  | harvests(folder: cli.File)

data Output {
  csv: Bool,  // print the days as CSV, for a spreadsheet
}

Command is cli.Cli
Output is cli.Cli

const no_harvest: u8 = 1
const harvest_amiss: u8 = 1
const trouble: u8 = 2
const clear_on_forecast: u8 = 3

// Every file but harvests.csv has to be there, so that a lost treatments.csv can't pass for a farm
// with no doses.
fn load(folder: cli.File) -> Projection {
  claim if succeeds {
    last projection.project returned projected and identical(projected, result)
  }

  farm = Farm.read(
    sheet => io.read_text("{folder.path()}/{sheet.file_name()}"),
    sheet => io.exists("{folder.path()}/{sheet.file_name()}"),
  )
  projection.project(farm)
}

// This ends the program quietly if the reader has gone, as `| head` does.
fn print(text: Str) { io.with_stdout(add => add(text)) }

fn print_report(projected: Projection) {
  outcomes = outcome.list(projected)
  has_harvests = not outcomes.is_empty()
  for outlook in projected.outlooks { print(daily.text(outlook, has_harvests)) }

  // These come last, so that they stay on the screen.
  print(summary.text(projected.outlooks))
  if has_harvests { print(harvest_list.text(outcomes)) }
}

fn exit_code(outcomes: [Outcome]) -> u8 {
  if outcomes.any(each => each.is_amiss()) { return harvest_amiss }
  if outcomes.any(each => each.is_on_forecast()) { clear_on_forecast } else { 0 }
}

fn run(command: Command) -> u8 {
  // No command answers for a farm whose dates have a jump, or spends any memory on its days.
  claim if succeeds { projection.project returned _ }
  claim before projection.project(farm) { not timeline.has_jump(farm) }

  // `check` gives the projection's answer for the pen and the date that were asked about. So it
  // gives 0 only if measured days alone clear the pen. See harvest_check.needs_no_forecast.
  claim if succeeds and command is :check(_, name, day) {
    any load(_) returned projected {
      any each in projected.outlooks {
        spec code = if harvest_check.allows_as_measured(each, day) {
          0
        } else if harvest_check.allows(each, day) {
          3
        } else {
          1
        }

        each.pen == name and result == code
      }
    }
  }

  // `harvests` gives 1 if any fish are taken from a blocked pen, and never 0 on a forecast.
  claim if succeeds and command is :harvests(_) {
    any load(_) returned projected {
      every each in projected.outlooks {
        every day in each.days {
          if day.harvests.size > 0 {
            if day.status is :blocked(_) {
              result == 1
            } else {
              result != 0 or day.status is not :clear_on_forecast
            }
          }
        }
      }
    }
  }

  match command {
    :project(folder, output) => {
      projected = load(folder)
      if output.csv {
        print(daily.spreadsheet(projected.outlooks))
      } else {
        print_report(projected)
      }

      0
    }
    :check(folder, pen, date) => {
      outlooks = load(folder).outlooks
      outlook = outlooks.first_where(each => each.pen == pen)
        else fail Sheet.pens.problem("there's no pen {pen}")
      answer = harvest_check.answer(outlook, date)
      print(answer.text)
      match answer.status {
        :clear => 0
        :clear_on_forecast => clear_on_forecast
        :empty | :blocked(_) => no_harvest
      }
    }
    :harvests(folder) => {
      outcomes = outcome.list(load(folder))
      print(harvest_list.spreadsheet(outcomes))
      exit_code(outcomes)
    }
  }
}

fn main() -> u8 {
  command = cli.read<Command>("salmon") catch e { return cli.report(e) }
  run(command) catch e {
    match e {
      Problem(problem) => io.report(trouble, "salmon: {system.unquoted_line(problem.message)}")
      io.Error(failure) => io.report(trouble, "salmon: {failure}")
    }
  }
}
