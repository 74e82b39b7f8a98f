// Which files the commands write and remove, and which they leave alone.
import server/scenarios { CommandResult, check_concurrent, read_file, run_command, write_file }
import ../main { labels_on, print_list, refusal, with_files }
import ../samples { a4_sheet, towns }
import ../svg

// The opening lines of a page, as a user's folder may have them.
const earlier_page = """
  <svg xmlns='http://www.w3.org/2000/svg' width='210mm' height='297mm' viewBox='0 0 210 297'>
  <style>@page \{ size: 210mm 297mm; margin: 0 }</style>
  <g transform='translate(0 0) rotate(0.00000) translate(0 0)' fill='none' stroke='black' stroke-linecap='round' stroke-linejoin='round'>
  </g>
  </svg>

  """

test "an earlier run's pages are removed only on request, and other files never" with scenarios {
  with_files(() => {
    expect run_command("{print_list} --copies 7").exit_code == 0
    write_file("out/notes.svg", "mine")
    expect run_command(print_list).exit_code == 2
    expect labels_on("page-001").size == 6

    expect run_command("{print_list} --replace").exit_code == 0
    expect labels_on("page-001").size == 1
    expect read_file("out/page-002.svg") is none
    expect read_file("out/notes.svg") == "mine"
  })
}

test "a drawing that only has a page's name isn't removed" with scenarios {
  with_files(() => {
    expect run_command(print_list).exit_code == 0
    write_file("out/page-2026.svg", "<svg>my calendar</svg>")
    result = run_command("{print_list} --replace")
    expect read_file("out/page-2026.svg") == "<svg>my calendar</svg>"
    expect result == refusal(
      "the folder has page-2026.svg, which this program didn't write. Move it, or use another folder"
    )
  })
}

test "an earlier run's pages outlast a refused run, a preview and a drawing that's in the way"
    with scenarios {
  with_files("Name\nAnn\n\nBo\n", sheet: a4_sheet, () => {
    expect run_command("{print_list} --copies 2 --used 1-19,21 --used 1-21 --used none")
      == CommandResult {
        stdout: """
          page-001.svg: 1 label at 20
          page-002.svg: blank, since that sheet has no labels left
          page-003.svg: 3 labels at 1-3
          4 labels on 3 sheets.
          The last sheet will have 18 left. Next time, give it as --used 1-3

          """,
      }

    expect labels_on("page-002").is_empty()
    names = [1, 2, 3].map(page => "out/page-00{page}.svg")
    saved = names.map(name => read_file(name))

    expect run_command(print_list) == refusal(
      "the folder has page-001.svg from an earlier run. Add --replace to remove that run's pages"
    )

    expect run_command("{print_list} --preview --replace --used 2") == CommandResult {
      stdout: """
        preview-001.svg: 2 labels at 1,3
        2 labels on 1 sheet.
        The last sheet will have 18 left. Next time, give it as --used 1-3

        """,
    }

    write_file("out/page-009.svg", "<svg>my own drawing</svg>\n")
    expect run_command("{print_list} --replace") == refusal(
      "the folder has page-009.svg, which this program didn't write. Move it, or use another folder"
    )

    expect names.map(name => read_file(name)) == saved
    expect read_file("out/page-009.svg") == "<svg>my own drawing</svg>\n"
  })
}

type PageNumber = Int where 1 <= it <= 4

test "whatever else the folder has, a run loses none of it" (
  number: PageNumber,
  contents: List<u8>,
  is_preview: Bool,
  may_replace: Bool,
) with scenarios {
  (kind, command) = if is_preview {
    ("preview", "{print_list} --preview")
  } else {
    ("page", "{print_list}")
  }

  with_files(() => {
    expect run_command("{command} --copies 7").exit_code == 0
    write_file("out/{kind}-00{number}.svg", contents)
    names = [1, 2, 3, 4].map(page => "out/{kind}-00{page}.svg")
    found = names.map(name => scenarios.read_file_bytes(name))

    // The file would be printed along with the pages, so the run is refused and changes nothing.
    result = run_command(if may_replace { "{command} --replace" } else { command })
    expect names.map(name => scenarios.read_file_bytes(name)) == found
    expect result.exit_code == 2 and result.stderr.contains("which this program didn't write")
  })
}

test "two runs into one folder don't mix their pages" with scenarios {
  with_files(() => {
    check_concurrent("{print_list} --replace --copies 7", "{print_list} --replace --used 1")
  })
}

test "a full disk is reported" with scenarios {
  with_files(() => {
    scenarios.set_disk_fault(:full, checks_next_run: false)
    result = run_command(print_list)
    expect result.exit_code == 3 and result.stderr.contains("the pages weren't all saved")
  })
}

test "a run that's refused for its list or its measurements writes and removes nothing"
    with scenarios {
  with_files("Name,Town\nAnn,Ely", () => {
    expect run_command("{print_list} --copies 7").exit_code == 0
    write_file("dittos", "Name,Town\nBob,\"\nCy,\"")
    write_file("test.svg", earlier_page)
    names = ["out/page-001.svg", "out/page-002.svg", "test.svg", "new/page-001.svg", "new.svg"]
    found = names.map(name => read_file(name))

    measured = "--measured " + each("20,20,20,25", "2,20,2,20", "20,20,22,20")
    options = "--layout layout --sheet sheet --replace --skip-problems --out " + each("out", "new")
    for command in [
      "print dittos {options}",
      "print list {options} {measured}",
      "test-page --sheet sheet --out test.svg {measured}",
      "test-page --sheet sheet --out new.svg {measured}",
    ] {
      expect run_command(command).exit_code == 2
      expect names.map(name => read_file(name)) == found
    }
  })
}

test "the test page is printed or saved, but never over the sheet's measurements" with scenarios {
  with_files(() => {
    printed = run_command("test-page --sheet sheet").stdout
    expect printed.contains("TEST PAGE")
    expect run_command("test-page --sheet sheet --out test.svg") == CommandResult {}
    expect read_file("test.svg") == printed
    expect run_command("test-page --sheet sheet --out ./sheet")
      == refusal("--out is the file with the sheet's measurements")
  })
}

fn not_ours(file: Str) -> CommandResult {
  refusal("--out is {file}, which this program didn't write. Move it, or use another name")
}

test "the test page doesn't write over the list" with scenarios {
  with_files(towns, () => {
    result = run_command("test-page --sheet sheet --out list")
    expect read_file("list") == towns
    expect result == not_ours("list")
  })
}

test "a file that the test page refuses is named just as it was typed" with scenarios {
  with_files(() => {
    expect run_command("test-page --sheet sheet --out ././list") == not_ours("././list")
  })
}

type PageStart = Int where 0 <= it <= 180

test "whatever a file holds, the test page leaves it alone unless it opens as a page" (
  start: PageStart,
  rest: List<u8>,
) with scenarios {
  contents = concat([earlier_page.bytes[..start], rest])
  if svg.is_own_page(contents) { return }
  with_files(() => {
    write_file("mine.svg", contents)
    result = run_command("test-page --sheet sheet --out mine.svg")
    expect scenarios.read_file_bytes("mine.svg") == contents
    expect result == not_ours("mine.svg")
  })
}

test "the test page may take the place of any of the program's own pages" with scenarios {
  with_files(() => {
    expect run_command("{print_list} --copies 6").exit_code == 0
    expect run_command("{print_list} --preview").exit_code == 0
    expect run_command("test-page --sheet sheet --out test.svg --measured 21,20,21,20").exit_code
      == 0
    write_file("earlier.svg", earlier_page)

    file = each("out/page-001.svg", "out/preview-001.svg", "test.svg", "earlier.svg")
    expect run_command("test-page --sheet sheet --out {file}") == CommandResult {}
    expect read_file(file) == run_command("test-page --sheet sheet").stdout
  })
}
