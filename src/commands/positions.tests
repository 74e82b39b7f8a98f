// Which positions the labels go on, and what the summary and a preview say of them.
import server/scenarios { CommandResult, read_file, run_command }
import ../main { labels_on, print_list, with_files }
import ../svg
import ../used

type Few = Int where 0 <= it <= 7

test "labels go around the used positions of each sheet, and on to a new one" with scenarios {
  with_files("Name,N\nAnn,2\nBo,0\nCy,", () => {
    expect run_command("{print_list} --used 1,3-6 --used 1-6 --used 1-5 --copies-column n")
      == CommandResult {
        stdout: """
          page-001.svg: 1 label at 2
          page-002.svg: blank, since that sheet has no labels left
          page-003.svg: 1 label at 6
          page-004.svg: 1 label at 1
          3 labels on 4 sheets.
          The last sheet will have 5 left. Next time, give it as --used 1

          """,
      }

    expect ["page-001", "page-002", "page-003", "page-004"].map(page => labels_on(page))
      == [["70 20: Ann"], [], ["70 80: Ann"], ["30 20: Cy"]]
  })
}

test "the pages match a person sticking labels on one at a time" (
  counts: [Few; 3],
  drawer: [[Bool; 6]; 2],
  is_numbered: Bool,
) with scenarios {
  var list = "Name,N\n", waiting = Deque<Text>(), options = "--copies-column N"
  for record, count in counts {
    list.add("R{record},{count}\n")
    for number in 1..=count {
      waiting.push_back(if is_numbered { "R{record}/{number} of {count}" } else { "R{record}" })
    }
  }

  for gone in drawer { options.add(" --used {used.format(gone)}") }
  numbers = if is_numbered { `, "{#copy} of {#copies}"` } else { "" }
  with_files(list, `{"lines": ["{Name}"` + numbers + `]}`, () => {
    expect run_command("{print_list} {options}").exit_code == 0
    var page = 0
    while waiting.size > 0 {
      var expected = List<Text>()
      for at, place in ["30 20", "70 20", "30 50", "70 50", "30 80", "70 80"] {
        if page < 2 and drawer[page][at] { continue }
        if waiting.pop_front() is some(name) { expected.push("{place}: {name}") }
      }

      page += 1
      expect labels_on("page-00{page}") == expected
    }

    expect read_file("out/page-00{page + 1}.svg") is none
  })
}

test "the next run can take up the last sheet just as this one says" (gone: [Bool; 6], copies: Few)
    with scenarios {
  with_files(() => {
    said = run_command("{print_list} --used {used.format(gone)} --copies {copies + 1}").stdout
    sheets = if copies < gone.count(is_gone => not is_gone) { 1 } else { 2 }

    // Peel the labels off by hand.
    var last = copy gone[..], waiting = copies + 1
    while waiting > 0 {
      if not last.has(false) { last = List.filled(6, false) }
      last[last.find(false) else panic("a label is left")] = true
      waiting -= 1
    }

    left = last.count(is_gone => not is_gone)
    advice =
      "The last sheet will have {left} left. Next time, give it as --used {used.format(last)}\n"
    expect said.ends_with(
      if left > 0 { advice } else if sheets == 1 { "sheet.\n" } else { "sheets.\n" }
    )
  })
}

test "a preview shows the sheet, and leaves the real pages alone" with scenarios {
  with_files(() => {
    expect run_command("{print_list} --used 1-2").exit_code == 0
    expect run_command("{print_list} --used 1-2 --preview --replace").exit_code == 0
    expect labels_on("preview-001") == labels_on("page-001")
    expect read_file("out/preview-001.svg")?.count("<rect") == 6
    expect read_file("out/preview-001.svg")?.count(svg.Fill.gray.color) == 2
    expect read_file("out/page-001.svg")?.count("<rect") == 0
  })
}

test "a preview grays the used positions, and no others" (gone: [Bool; 6]) with scenarios {
  with_files(() => {
    expect run_command("{print_list} --used {used.format(gone)} --preview").exit_code == 0
    preview = read_file("out/preview-001.svg") else panic("the preview was written")
    expect preview.split_text("<rect").list()[1..].map(rect => rect.contains(svg.Fill.gray.color))
      == gone[..]
  })
}
