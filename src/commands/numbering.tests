// The fields {#copy} and {#copies}.
import server/scenarios { CommandResult, read_file, run_command, write_file }
import ../main { labels_on, print_list, refusal, styles_on, texts_on, with_files }
import ../samples { a4_sheet, society }

test "a label says how many its record gets, from its cell or from the option" with scenarios {
  with_files("Name,N\nAnn,02\nBo,", `{"lines": ["{Name}: {#Copies}"]}`, () => {
    expect run_command("{print_list} --copies-column N --copies 3").exit_code == 0
    expect labels_on("page-001")
      == ["30 20: Ann: 2", "70 20: Ann: 2", "30 50: Bo: 3", "70 50: Bo: 3", "30 80: Bo: 3"]
  })
}

test "each record's boxes are numbered from 1, in their line's own style" with scenarios {
  wanted = `{"lines": [{"text": "{Room}", "bold": true}, "Box {#copy} of {#copies}"]}`
  with_files("Room,Boxes\nKitchen,3\nStudy,1\n", wanted, a4_sheet, () => {
    expect run_command("{print_list} --copies-column Boxes --used 2") == CommandResult {
      stdout: """
        page-001.svg: 4 labels at 1,3-5
        4 labels on 1 sheet.
        The last sheet will have 16 left. Next time, give it as --used 1-5

        """,
    }

    expect styles_on("page-001").map(lines => lines.join("/"))
      == [
        ("Kitchen", "1 of 3"),
        ("Kitchen", "2 of 3"),
        ("Kitchen", "3 of 3"),
        ("Study", "1 of 1"),
      ].map(((room, box)) => "12.00 pt, pen 108: {room}/12.00 pt, pen 72: Box {box}")
  })
}

test "the numbers run on across used positions and sheets" with scenarios {
  wanted = `{"lines": ["{Room}", "Box {#copy} of {#copies}"]}`
  with_files("Room\nAttic\n", wanted, a4_sheet, () => {
    expect run_command("{print_list} --copies 12 --used 1-16 --used 1,3") == CommandResult {
      stdout: """
        page-001.svg: 5 labels at 17-21
        page-002.svg: 7 labels at 2,4-9
        12 labels on 2 sheets.
        The last sheet will have 12 left. Next time, give it as --used 1-9

        """,
    }

    boxes = List.filled_by(12, at => "Attic/Box {at + 1} of 12")
    expect texts_on("page-001") == boxes[..5] and texts_on("page-002") == boxes[5..]
  })
}

test "a repeated row starts again at 1, in a preview too" with scenarios {
  list = "Room,Note,Copies\nHall,Fragile,\nHall,Fragile,\nShed,Heavy,0\nLoft,,03\n"
  wanted = `{"lines": ["{Note} {#Copy}/{#COPIES}"]}`
  with_files(list, wanted, a4_sheet, () => {
    expect run_command("{print_list} --copies 2 --copies-column Copies --preview")
      == CommandResult {
        stdout: """
          preview-001.svg: 7 labels at 1-7
          7 labels on 1 sheet.
          The last sheet will have 14 left. Next time, give it as --used 1-7

          """,
      }

    expect texts_on("preview-001")
      == ["Fragile 1/2", "Fragile 2/2", "Fragile 1/2", "Fragile 2/2", "1/3", "2/3", "3/3"]
  })
}

test "a column named #copy is still that column" with scenarios {
  wanted = `{"lines": ["{#copy} of {#copies}"]}`
  with_files("Name,#copy\nAnn,Second\nBob,Ω\n", wanted, a4_sheet, () => {
    result = run_command("{print_list} --skip-problems")
    expect result.exit_code == 1 and result.stderr.contains("row 3 (Bob): there's no lettering for")
    expect result.stdout == """
      page-001.svg: 1 label at 1
      1 label on 1 sheet.
      The last sheet will have 20 left. Next time, give it as --used 1

      """
    expect texts_on("page-001") == ["Second of 1"]
  })
}

test "a column named #copies is still that column, and helps to tell the separator" with scenarios {
  list = " #COPIES;Town, County, Postcode\nmany;Ely\n;Soham"
  with_files(list, `{"lines": ["Box", "of {#copies}"]}`, () => {
    expect run_command(print_list).exit_code == 0
    expect labels_on("page-001") == ["30 20: Box/of many", "70 20: Box"]

    write_file("list", "#copies,#Copies\n1,2")
    expect run_command(print_list) == refusal(`the list has more than one column "#copies"`)
  })
}

test "any other name that begins with # is a column" with scenarios {
  wanted = `{"lines": ["{Room}", "Box {#copy} of {#boxes}"]}`
  with_files("Room\nAttic\n", wanted, a4_sheet, () => {
    expect run_command(print_list) == refusal(`the list has no column "#boxes", only Room`)

    write_file("list", "Room,#boxes\nAttic,9\n")
    expect run_command(print_list).exit_code == 0
    expect texts_on("page-001") == ["Attic/Box 1 of 9"]
  })
}

test "the counts can only come from a real column" with scenarios {
  with_files(() => {
    expect run_command("{print_list} --copies-column #copies")
      == refusal(`the list has no column "#copies", only Name`)
  })
}

test "a numbered line that's too wide is quoted with its numbers" with scenarios {
  wanted = `{"lines": [{"text": "Box {#copy} of {#copies} for {Company}", "wrap": false}], "smallest_size": 7}`
  with_files("Name,Company\nBob,{society}\n", wanted, a4_sheet, () => {
    result = run_command(print_list)
    expect (result.exit_code, result.stdout) == (1, "")
    expect result.stderr.contains(
      "row 2 (Bob): \"Box 1 of 1 for {society}\" is too wide even at 7 pt"
    )
  })
}

// At 12 points, the label has room for this word with one digit after it, and not with two.
const long_word = "W".repeat(15)

test "each numbered label has the largest size that fits its own number" with scenarios {
  wanted = `{"lines": ["{Name}{#copy}"]}`
  with_files("Name\n{long_word}", wanted, a4_sheet, () => {
    expect run_command("{print_list} --copies 10").exit_code == 0
    expect styles_on("page-001")[8..]
      == [["12.00 pt, pen 72: {long_word}9"], ["11.50 pt, pen 72: {long_word}10"]]
  })
}

test "a record gets no labels if a later one won't fit, and is reported once" with scenarios {
  list = "Name,N\nAnn,1\n{long_word},12\nCy,2"
  wanted = `{"lines": ["{Name}{#copy}"], "smallest_size": 12}`
  report = "labels: row 3 ({long_word}): \"{long_word}10\" is too wide even at 12 pt\n"
    + "labels: 1 record can't be printed,"
  with_files(list, wanted, a4_sheet, () => {
    expect run_command("{print_list} --copies-column N") == CommandResult {
      exit_code: 1,
      stderr: "{report} so no pages were written. --skip-problems prints the rest\n",
    }

    expect read_file("out/page-001.svg") is none

    skipping = run_command("{print_list} --copies-column N --skip-problems")
    expect (skipping.exit_code, skipping.stderr)
      == (1, "{report} and the pages have only the rest\n")
    expect texts_on("page-001") == ["Ann1", "Cy1", "Cy2"]
  })
}
