// These tests, and those in end_to_end/, run the real main on a simulated machine.
import server/scenarios { CommandResult, run_command, start_command, write_file }
import ./end_to_end/farms { harvested_farm, mixed_farm }
import ./helpers { Files }
import ./sheet { Sheet }

pub fn with_farm(files: Files, scene: fn()) {
  scenarios.run(main, autostart: false, files: [], () => {
    for sheet in Sheet.all { write_file("farm/{sheet.file_name()}", files.text(sheet)) }
    scene()
  })
}

test "a missing file isn't taken for an empty one, unless it's harvests.csv" with scenarios {
  missing = each(Sheet.all)
  files = Sheet.all
    .filter(sheet => sheet != missing)
    .map(sheet => ("farm/{sheet.file_name()}", Files {}.text(sheet)))
  scenarios.run(
    main,
    autostart: false,
    files: files.map(((name, text)) => (name[..], text[..])),
    () => {
      stderr = "salmon: \"farm/{missing.file_name()}\": no such file or folder\n"
      expect run_command("project farm")
        == if missing is :harvests {
          CommandResult { stdout: report_on(Files {}) }
        } else {
          CommandResult { exit_code: 2, stderr }
        }
    },
  )
}

fn report_on(files: Files) -> Text {
  outlooks = projection.project(files.farm()).outlooks
  outlooks.map(outlook => daily.text(outlook, has_harvests: false)).join("")
    + summary.text(outlooks)
}

test "a reader that goes away ends the tool with 141" with scenarios {
  with_farm(mixed_farm(), () => {
    process = start_command("project farm")
    process.close_output()
    expect process.wait_for_exit(1m) == 141
  })
}

// Changes one character of a file, or cuts the file off there.
test "a damaged file is refused or reported on, and never crashes the program" (
  damaged: Sheet,
  position: u16,
  new_byte: Ascii?,
) {
  files = each(mixed_farm(), harvested_farm())
  var bytes = copy files.text(damaged).bytes
  at = Int(position) % bytes.size
  if new_byte is some(byte) { bytes[at] = byte } else { bytes.truncate(at) }
  text = bytes.into_text() else panic("the files are ASCII")

  farm = Farm.read(
    sheet => if sheet == damaged { text } else { files.text(sheet) },
    _ => true,
  ) catch _ {
    return
  }

  projected = projection.project(farm) catch _ { return }
  expect summary.text(projected.outlooks).starts_with("Pen")
  expect harvest_list.text(outcome.list(projected)).contains("Total")
}
