// How both commands take --measured.
import server/scenarios { CommandResult, read_file, run_command }
import ../main { print_list, refusal, saved_page, small_sheet, with_files }
import ../page_reader { read_page }
import ../samples { a4_sheet }

test "a correction moves the page, unless that would cut text off" with scenarios {
  // The text begins 9 mm from the left edge.
  with_files(sheet: small_sheet.replace(`"left_margin": 10`, `"left_margin": 7`), () => {
    expect run_command("{print_list} --measured 30,20,30,20") == refusal(
      "the correction would push text off the page, at position 1 of sheet 1. Give the layout more padding"
    )
    expect read_file("out/page-001.svg") is none

    expect run_command("{print_list} --measured 30,20,30,20 --used 1").exit_code == 0
    expect read_file("out/page-001.svg")
        ?.contains("translate(20 50) rotate(0.00000) translate(-30 -50)")
      == true
  })
}

test "skipping problems doesn't skip the correction" with scenarios {
  with_files(sheet: a4_sheet, () => {
    expect run_command("{print_list} --measured 30,20,30,20 --skip-problems") == refusal(
      "the correction would push text off the page, at position 1 of sheet 1. Give the layout more padding"
    )
  })
}

test "the measurements correct every page, whatever the other options" with scenarios {
  others = [
    "--skip-problems", "--preview", "--replace", "--copies 8", "--copies-column N", "--used 1-6",
  ]
  var command = "{print_list} --measured 21,19.5,22,20.5"
  for option in others {
    if each(false, true) { command.add(" {option}") }
  }

  has_problem = command.contains("--skip-problems") and each(false, true)
  with_files("Name,N\n" + "Ann,2\n".repeat(7) + if has_problem { "東京,1" } else { "" }, () => {
    result = run_command(command)
    expect result.exit_code == if has_problem { 1 } else { 0 }
    names =
      result.stdout.lines().filter(line => line.contains(".svg: ")).map(line => line.cut('.').0)
    expect names.size >= 2
    for name in names {
      expect saved_page(name).correction
        == "translate(20 50) rotate(0.95484) translate(-21.5 -49.5)"
    }
  })
}

test "a corrected test page is moved just as the labels' pages are" with scenarios {
  with_files(() => {
    measured = "--measured 21,19.5,22,20.5"
    checked = run_command("test-page --sheet sheet {measured}").stdout
    expect read_page(checked).correction
      == "translate(20 50) rotate(0.95484) translate(-21.5 -49.5)"
    expect checked.contains("CORRECTED TEST PAGE")

    expect run_command("{print_list} {measured}").exit_code == 0
    expect saved_page("page-001").correction == read_page(checked).correction
  })
}

test "neither command takes measurements that can't be right" with scenarios {
  with_files(() => {
    command = each("test-page --sheet sheet", print_list)
    expect run_command("{command} --measured 20,20,20") == refusal(
      "--measured: expected the test page's A, B, C and D in millimeters, as in 21,19.5,22.5,20.5"
    )
  })
}

test "neither command believes a mistyped measurement" with scenarios {
  (measured, problem) = each(
    ("12,19.5,22.5,20.5", "A and C are too far apart"),
    ("2,20,2,20", "A is too far from 20 mm"),
    ("20,277,20,277", "B is too far from 20 mm"),
  )
  with_files(sheet: a4_sheet, () => {
    command = each("{print_list} --used 1", "test-page --sheet sheet")
    expect run_command("{command} --measured {measured}")
      == refusal("--measured: {problem}. Check what you typed, and measure again")
  })
}

test "measurements of a page that was scaled are refused with its scale" with scenarios {
  with_files(sheet: a4_sheet, () => {
    expect run_command("{print_list} --measured 23.4,25.14,23.4,25.14") == refusal(
      "--measured: the crosses are 96.0% as far apart as they should be. "
        + "Print the test page at 100%, and measure it again"
    )
    expect read_file("out/page-001.svg") is none
  })
}

test "measurements that are just at the limits are believed" with scenarios {
  with_files(sheet: a4_sheet, () => {
    expect run_command("{print_list} --used 1 --measured 10,20,15.14,20") == CommandResult {
      stdout: """
        page-001.svg: 1 label at 2
        1 label on 1 sheet.
        The last sheet will have 19 left. Next time, give it as --used 1-2

        """,
    }
  })
}
