// The command line: reads the files that it names, and reports what happened.
import cli
import io
import system
import ./correction { Correction }
import ./job { Job }
import ./layout
import ./merge { Outcome }
import ./pages
import ./plan
import ./records
import ./sheet { Sheet }
import ./svg
import ./test_page
import ./used

// Merges a list onto sheets of sticky labels, and writes the pages as SVG.
type Command =
  | print(list: cli.File, Print)  // put a CSV list's records on labels
  | test_page(TestPage)           // draw the page that the printer's error is measured from

data Print {
  layout: cli.File,  // what goes on each label
  sheet: cli.File,  // the sheet's measurements
  out: cli.File,  // the folder for the pages
  used: List<Text>,  // positions already gone, as in 1-5,9 or none. Give it once for each sheet
  copies: plan.Copies = 1,  // labels for each record
  copies_column: Text?,  // a column that says how many labels each record gets
  measured: Text?,  // the test page's four distances in millimeters, to correct the printer
  preview: Bool,  // write previews, which also show the outlines and the used positions
  skip_problems: Bool,  // print the rest even if some records can't be printed
  replace: Bool,  // remove an earlier run's pages from the folder
}

data TestPage {
  sheet: cli.File,  // the sheet's measurements
  out: cli.File?,   // the SVG file to write, in place of standard output
  measured: Text?,  // draw it with this correction, to check that it works
}

Command is cli.Cli
TestPage is cli.Cli { out as "-o --out FILE", measured as "--measured A,B,C,D" }

Print is cli.Cli {
  out as "-o --out FOLDER",
  used as "--used POSITIONS",
  copies_column as "--copies-column NAME",
  measured as "--measured A,B,C,D"
}

// The ways that a run can fail. Each one holds the message for the user.
type Failure = bad_records(Text) | bad_input(Text) | write_failed(Text)

// Whatever the command, a file is changed only by these two, whose own claims say when they may.
claim never uses files except [files.read, pages.save, pages.save_test_page]

fn read_text(file: cli.File) -> Text {
  text = io.read_text(file.path()) catch e {
    hint = if e.reason is :not_utf8 { ". Save it again as UTF-8" } else { "" }
    fail Failure.bad_input("{e.unquoted()}{hint}")
  }

  // Editors on Windows begin a file with a byte-order mark.
  text.trim_prefix("\u{feff}")
}

fn read_sheet(file: cli.File) -> Sheet {
  text = read_text(file)
  sheet.parse(text) catch e { fail Failure.bad_input("{file.text()}: {e}") }
}

fn read_layout(file: cli.File) -> layout.Layout {
  text = read_text(file)
  layout.parse(text) catch e {
    // The error's own message leaves out a name that the layout doesn't know.
    problem = if e.path == e.logged_path() { "{e}" } else { "\"{e.path}\": {e.reason}" }
    fail Failure.bad_input("{file.text()}: {problem}")
  }
}

fn read_list(file: cli.File, needed: [Text]) -> records.Table {
  text = read_text(file)
  records.parse(text, needed) catch e { fail Failure.bad_input("{file.text()}: {e}") }
}

fn read_correction(measured: Text?, paper: Sheet) -> Correction? {
  readings = try measured
  correction.parse(readings, paper) catch e { fail Failure.bad_input("--measured: {e}") }
}

// The correction is the one that the user's measurements give for this paper, if there are any.
spec fn is_as_measured(aim: Correction, measured: Text?, paper: Sheet) -> Bool {
  if measured is some(readings) {
    correction.parse(readings, paper) returned aim
  } else {
    identical(aim, correction.unchanged)
  }
}

spec fn rejected_count(outcomes: [Outcome]) -> Int {
  outcomes.count(outcome => outcome is :rejected(_))
}

// Reports each record that can't be printed, and returns how many there are.
fn report_problems(list: records.Table, outcomes: [Outcome]) -> Size {
  claim result == rejected_count(outcomes) and complain.calls.size == result

  for at, outcome in outcomes {
    if outcome is :rejected(problem) { complain("{list.records[at].description()}: {problem}") }
  }

  outcomes.count(outcome => outcome is :rejected(_))
}

fn save_pages(run: Job, options: Print) {
  claim before pages.save(_, kind, count, may_replace, _) {
    count == run.page_count()
      and (kind is :preview) == options.preview
      and may_replace == options.replace
  }

  claim before Job.draw(drawn, page, kind) {
    identical(drawn, run)
      and page == io.Folder.save_new.calls.size
      and (kind is :preview) == options.preview
  }

  claim if succeeds { pages.save returned _ }

  count = run.page_count()
  kind: job.Kind = if options.preview { :preview } else { :page }
  pages.save(
    options.out.path(),
    kind,
    count,
    options.replace,
    page => run.draw(page, kind),
  ) catch e {
    fail match e {
      pages.InTheWay(file) => Failure.bad_input("{file}")
      io.Error(cause) => Failure.write_failed("the pages weren't all saved: {cause.unquoted()}")
    }
  }

  for page in 0..count {
    Console.print("{pages.name(kind, page, count)}: {run.describe(page)}")
  }

  for line in run.summary() { Console.print(line) }
}

fn print(list_file: cli.File, options: Print) {
  // The merge is given the files and the counts that the user named, and nothing else.
  claim before merge.merge(list, wanted, label, quantity) {
    read_list(list_file) returned list
      and read_layout(options.layout) returned wanted
      and quantity.usual == options.copies
      and quantity.column == options.copies_column
      and last read_sheet returned paper
      and label == paper.shape
  }

  // The job is all that the merge made, on the user's own stack of sheets, with their correction.
  claim before Job.new(paper, aim, outcomes, gone) {
    read_sheet(options.sheet) returned paper
      and is_as_measured(aim, options.measured, paper)
      and merge.merge returned outcomes
      and used.is_stack(gone, options.used, paper.positions())
  }

  // No record is left out unless it has been reported and the user has asked for the rest.
  claim before save_pages(run, _) {
    last Job.new returned made
      and identical(run, made)
      and last merge.merge returned outcomes
      and report_problems(_, outcomes) returned _
      and (options.skip_problems or rejected_count(outcomes) == 0)
  }

  // No file is touched for a run that asks for more than a million labels, or that gets more.
  claim before save_pages(_, _) {
    last merge.merge(list, _, _, quantity) returned outcomes
      and quantity.is_within_limit(list)
      and outcomes.sum(outcome => outcome.count()) <= merge.run_limit()
  }

  claim never uses files except [files.read, save_pages]
  claim if succeeds {
    save_pages returned _ and last merge.merge returned outcomes and rejected_count(outcomes) == 0
  }

  paper = read_sheet(options.sheet)
  gone = used.parse_stack(options.used, paper.positions()) catch e {
    fail Failure.bad_input("--used: {e}")
  }

  aim = read_correction(options.measured, paper) else correction.unchanged
  wanted = read_layout(options.layout)
  quantity = merge.Quantity { usual: options.copies, column: options.copies_column }
  needed = merge.needed_columns(wanted, quantity) catch e { fail Failure.bad_input("{e}") }
  list = read_list(list_file, needed)
  outcomes = merge.merge(list, wanted, paper.shape, quantity) catch e {
    fail Failure.bad_input("{e}")
  }

  problems = report_problems(list, outcomes)
  unprintable = "{problems.with_noun("record")} can't be printed"
  if problems > 0 and not options.skip_problems {
    fail Failure.bad_records(
      "{unprintable}, so no pages were written. --skip-problems prints the rest"
    )
  }

  run = Job(paper, aim, outcomes, gone) catch e { fail Failure.bad_input("{e}") }
  save_pages(run, options)
  if problems > 0 {
    fail Failure.bad_records("{unprintable}, and the pages have only the rest")
  }
}

fn write_test_page(options: TestPage) {
  // The page is drawn with the user's correction, and nothing is written unless that was accepted.
  claim before svg.page(paper, aim, _) {
    read_sheet(options.sheet) returned paper and is_as_measured(aim, options.measured, paper)
  }

  claim before io.save_or_print { svg.page returned _ }
  claim never uses files except [files.read, pages.save_test_page]

  paper = read_sheet(options.sheet)
  page = test_page.draw(paper, read_correction(options.measured, paper))
  pages.save_test_page(options.out?.path(), options.sheet.path(), page) catch e {
    fail match e {
      pages.NotOurs(file) => {
        out = options.out else panic("only a file can be someone else's")
        Failure.bad_input(file.message(out.text()))
      }
      io.Error(cause) => Failure.write_failed(cause.unquoted())
    }
  }
}

// Prints the message on standard error, with any control characters escaped.
fn complain(message: Str) { Log.line("labels: {system.unquoted_line(message)}") }

fn main() -> u8 {
  command = cli.read<Command>("labels") catch e { return cli.report(e) }
  {
    match command {
      :print(list, options) => print(list, options)
      :test_page(options) => write_test_page(options)
    }
  } catch failure {
    (exit_code, message) = match failure {
      :bad_records(text) => (u8(1), text)
      :bad_input(text) => (u8(2), text)
      :write_failed(text) => (u8(3), text)
    }

    complain(message)
    return exit_code
  }

  0
}
