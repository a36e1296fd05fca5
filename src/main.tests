// The command's options, its exit codes and how it saves. These tests run the real main on a
// simulated machine. printout.tests reads its pages, and test/summaries.py the line that it prints.
import server/scenarios { CommandResult, check_all_or_nothing, read_file, run_command }

pub fn with_tool(scene: fn()) {
  scenarios.run(main, autostart: false, files: [("old.pdf", "old")], scene)
}

pub fn pdf_for(options: Str) -> Text {
  expect run_command("m.pdf {options}").exit_code == 0
  read_file("m.pdf") else panic("a run that succeeds has saved its file")
}

test "a mobile's number grows it again" with scenarios {
  with_tool(() => {
    first = run_command("a.pdf -n 1")
    seed = first.stdout.words().list()[1]
    expect run_command("old.pdf -n 1 --seed {seed}") == CommandResult { stdout: first.stdout }
    expect read_file("a.pdf") is some(text) and text.starts_with("%PDF")
    expect read_file("old.pdf") == read_file("a.pdf")

    expect run_command("b.pdf -n 1").exit_code == 0
    expect read_file("b.pdf") != read_file("a.pdf")
  })
}

test "the help lists every option" with scenarios {
  help = """
    usage: mobile [options] FILE
    Grows a mobile of cardboard creatures, and saves its guide, strips and templates in FILE, as a
    PDF.
      -n, --creatures N  how many creatures to grow (1 to 100000) (12 by default)
      --seed N           grow the mobile that has this number again
      --paper NAME       the size of the pages (one of a4, letter) (a4 by default)
      --stick-length MM  millimeters in an uncut stick (190 to 600) (300 by default)
      --ten-sticks G     grams that ten uncut sticks weigh, or else 5 g per meter of stick (0 to 300)
      --card-weight G    grams per square meter of cardboard, with the template glued on (200 to 1500) (450 by default)
      --eye-punch MM     print the eyes as circles to punch out, with a punch of this many millimeters across (3 to 6)
      -h, --help
    """

  with_tool(() => expect run_command("--help") == CommandResult { stdout: "{help}\n" })
}

// The run exits with 2, names what's wrong and leaves the old file alone.
fn expect_refused(arguments: Str, culprit: Str) {
  run = run_command(arguments)
  expect run.exit_code == 2 and run.stdout == ""
  expect run.stderr.lines()[0].contains(culprit)
  expect read_file("old.pdf") == "old"
}

test "a missing file is named" with scenarios {
  with_tool(() => expect_refused("--seed 7", "FILE"))
}

test "a wrong count, seed or paper is named" with scenarios {
  (option, culprit) = each(
    ("-n 0", "--creatures"),
    ("-n -3", "--creatures"),
    ("-n 100001", "--creatures"),
    ("--seed -1", "--seed"),
    ("--seed x", "--seed"),
    ("--seed 18446744073709551616", "--seed"),
    ("--paper a3", "--paper"),
  )

  with_tool(() => expect_refused("old.pdf {option}", culprit))
}

test "a material that's out of range, or isn't a whole number, is named" with scenarios {
  (option, low, high) =
    each(("--stick-length", 190, 600), ("--ten-sticks", 0, 300), ("--card-weight", 200, 1500))
  value =
    each("{low - 1}", "{high + 1}", "12.5", "250.0", "2e2", "0xfa", "250g", "9".repeat(30), "")
  with_tool(() => expect_refused("old.pdf {option} {value}", option))
}

test "a punch that isn't a whole number from 3 to 6 is named" with scenarios {
  value = each("2", "7", "0", "-4", "4.5", "4.0", "4mm", "9".repeat(30), "")
  with_tool(() => expect_refused("old.pdf --eye-punch {value}", "--eye-punch"))
}

test "a file that can't be saved exits with 1" with scenarios {
  (path, options) = each(("nowhere/a.pdf", "-n 1"), ("nowhere/m.pdf", "--seed 7"))
  with_tool(() => {
    expect run_command("{path} {options}")
      == CommandResult { exit_code: 1, stderr: "mobile: \"{path}\": no such file or folder\n" }
  })
}

test "a kill, a power loss or a failing disk leaves the old file or the whole new one"
    with scenarios {
  with_tool(() => check_all_or_nothing("old.pdf -n 1 --seed 7"))
}
