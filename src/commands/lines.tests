// What a label's lines say: what's closed up, and what's kept together.
import server/scenarios { CommandResult, read_file, run_command, write_file }
import ../font
import ../main { labels_on, print_list, refusal, saved_page, texts_on, with_files }
import ../samples { a4_sheet, address_layout, letter_sheet, society, towns }

test "a record whose fields are all empty still gets the layout's fixed lines" with scenarios {
  with_files("Name,Town\n,Ely", `{"lines": ["AIR MAIL", "Attn: {Name}"]}`, () => {
    expect run_command(print_list).exit_code == 0
    expect labels_on("page-001") == ["30 20: AIR MAIL"]
  })
}

test "a comma isn't left beside an empty field" with scenarios {
  wanted = `{"lines": ["{Town}, {County} {Postcode}, {Country}"]}`
  with_files(towns, wanted, a4_sheet, () => {
    expect run_command(print_list) == CommandResult {
      stdout: """
        page-001.svg: 6 labels at 1-6
        6 labels on 1 sheet.
        The last sheet will have 15 left. Next time, give it as --used 1-6

        """,
    }

    expect texts_on("page-001")
      == ["Ely, Cambs CB7, UK", "Ely", "Kent", "Ely, UK", "Ely, CB7", "Ely,"]
  })
}

test "cells are tidied and closed up on a sheet in inches, with the lines flush right"
    with scenarios {
  list = "\u{feff}Name\tFlat, if any\r\nZoë   Lee\tFlat 2\r\nBo\t\u{200b}\r\n"
  wanted = `{"lines": ["{name}", "{{{Flat, if any}}}"], "align": "right"}`
  with_files(list, wanted, letter_sheet.replace(`, "corner_radius": 0.0625`, ""), () => {
    expect run_command("{print_list} --used 1-28")
      == CommandResult { stdout: "page-001.svg: 2 labels at 29-30\n2 labels on 1 sheet.\n" }
    expect texts_on("page-001") == [`Zoë Lee/{Flat 2}`, "Bo"]

    // At 12 points, the padding begins 7,402 font units right of the center.
    for line in saved_page("page-001").letterings.flat_map(label => copy label.lines) {
      left = F64(7402 - font.width(line.text, :regular))
      expect left <= line.start <= left + F64(font.width(line.text[..1], :regular))
    }
  })
}

test "a line that's too wide is quoted without its stray join" with scenarios {
  wanted = `{"lines": [{"text": "{Company}, {Unit}, {Town}", "wrap": false}], "smallest_size": 7}`
  with_files("Name,Company,Unit,Town\nBob,{society}, ,Ely\n", wanted, a4_sheet, () => {
    result = run_command(print_list)
    expect (result.exit_code, result.stdout) == (1, "")
    expect result.stderr.contains("row 2 (Bob): \"{society}, Ely\" is too wide even at 7 pt")
    expect read_file("out/page-001.svg") is none
  })
}

const ann_lee = "Name,Street,Town,Postcode\nAnn Lee,4 Mill Lane,Royal Tunbridge Wells,TN12 5HD\n"

test "a postcode that's kept together moves to the next line whole" with scenarios {
  lines = `"lines": ["{Name}", "{Street}", "{Town} {Postcode}"]`
  with_files(ann_lee, address_layout(lines), a4_sheet, () => {
    expect run_command(print_list).exit_code == 0
    expect labels_on("page-001") == ["39 34.2: Ann Lee/4 Mill Lane/Royal Tunbridge Wells TN12/5HD"]

    write_file("layout", address_layout(lines + `, "keep_together": ["postcode"]`))
    expect run_command("{print_list} --replace") == CommandResult {
      stdout: """
        page-001.svg: 1 label at 1
        1 label on 1 sheet.
        The last sheet will have 20 left. Next time, give it as --used 1

        """,
    }

    expect labels_on("page-001") == ["39 34.2: Ann Lee/4 Mill Lane/Royal Tunbridge Wells/TN12 5HD"]
    expect read_file("out/page-001.svg")?.contains("scale(0.004586111)") == true  // 13 pt
  })
}

test "a kept cell that's too wide is quoted whole" with scenarios {
  wanted = address_layout(`"lines": ["{Name}", "c/o {Company}"], "keep_together": ["Company"]`)
  with_files("Name,Company\nAnn,Acme Ltd\nBob,{society}\n", wanted, a4_sheet, () => {
    result = run_command(print_list)
    expect (result.exit_code, result.stdout) == (1, "")
    expect result.stderr.contains("row 3 (Bob): \"{society}\" is too wide even at 7 pt")
    expect read_file("out/page-001.svg") is none
  })
}

test "a line that doesn't wrap shrinks its label, or is reported whole" with scenarios {
  list = "Name,Company\nAnn,Harper and Sons Chartered Accountants\nBob,{society}\n"
    + "Cy,\"The Royal Society for the Protection\nof Hedgerows and Verges\"\n"
  wanted = address_layout(`"lines": ["{Name}", {"text": "{Company}", "wrap": false}]`)
  with_files(list, wanted, a4_sheet, () => {
    result = run_command("{print_list} --skip-problems")
    expect result.exit_code == 1
    expect result.stdout == """
      page-001.svg: 2 labels at 1-2
      2 labels on 1 sheet.
      The last sheet will have 19 left. Next time, give it as --used 1-2

      """
    expect result.stderr.contains("row 3 (Bob): \"{society}\" is too wide even at 7 pt")
    expect labels_on("page-001") == [
      "39 34.2: Ann/Harper and Sons Chartered Accountants",
      "105 34.2: Cy/The Royal Society for the Protection/of Hedgerows and Verges",
    ]

    page = read_file("out/page-001.svg") else panic("the page was written")
    expect page.contains("(39 34.2) scale(0.003175000)")   // 9 pt
    expect page.contains("(105 34.2) scale(0.003527778)")  // 10 pt
  })
}

test "keeping a column together that isn't printed is refused" with scenarios {
  wanted = `{"lines": ["{Name}", "{Town}"], "keep_together": ["Postcode"]}`
  with_files(ann_lee, wanted, a4_sheet, () => {
    expect run_command(print_list)
      == refusal(`keep_together has "Postcode", which isn't a field of the layout`)
    expect read_file("out/page-001.svg") is none
  })
}

test "a mistake in keep_together is refused by the name that was written" with scenarios {
  (name, value) = each(("keep_together", `"Name"`), ("keep_together", "[1]"), ("keep", `["Name"]`))
  wanted = address_layout(`"lines": ["{Name}"], ` + "\"{name}\": {value}")
  with_files(layout: wanted, sheet: a4_sheet, () => {
    result = run_command(print_list)
    expect result.exit_code == 2 and result.stderr.starts_with("labels: layout: \"{name}")
  })
}

test "a mistake in a line's settings is refused by the setting's name" with scenarios {
  (line, problem) = each(
    (`{"wrap": false}`, `"lines[1].text"`),
    (`{"text": 5}`, `"lines[1].text"`),
    (`{"text": "x", "italic": true}`, `"lines[1].italic"`),
    (`{"text": "x", "wrap": "no"}`, `"lines[1].wrap"`),
    (`{"text": "x", "wrap": null}`, `"lines[1].wrap"`),
    (`{"text": "x", "size_percent": 9}`, `"lines[1].size_percent"`),
    (`{"text": "x", "size_percent": 101}`, `"lines[1].size_percent"`),
    (`{"text": "x", "size_percent": 50.5}`, `"lines[1].size_percent"`),
    (`{"text": "x", "size_percent": "50"}`, `"lines[1].size_percent"`),
    (`{"text": "x", "bold": 1}`, `"lines[1].bold"`),
    (`5`, `"lines[1]"`),
  )
  with_files(layout: `{"lines": ["{Name}", ` + line + `]}`, sheet: a4_sheet, () => {
    result = run_command(print_list)
    expect result.exit_code == 2 and result.stderr.starts_with("labels: layout: {problem}")
    expect read_file("out/page-001.svg") is none
  })
}
