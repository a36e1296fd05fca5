// These tests run the real main on a simulated machine.
import server/scenarios { CommandResult, check_all_or_nothing, read_file, run_command }

pub fn with_tool(scene: fn()) {
  scenarios.run(main, autostart: false, files: [("old.pdf", "old")], scene)
}

test "a mobile's number grows it again" with scenarios {
  with_tool(() => {
    first = run_command("a.pdf -n 1")
    seed = first.stdout.words().list()[1]
    expect run_command("old.pdf -n 1 --seed {seed}") == CommandResult { stdout: first.stdout }
    expect read_file("a.pdf") is some(text) and text.starts_with("%PDF")
    expect read_file("old.pdf") == read_file("a.pdf")

    expect run_command("b.pdf -n 1").exit_code == 0
    expect read_file("b.pdf") != read_file("a.pdf")
  })
}

test "a wrong option exits with 2, and leaves the file alone" with scenarios {
  option = each("-n 0", "-n -3", "-n 100001", "--seed -1", "--seed x", "--paper a3")
  with_tool(() => {
    expect run_command("old.pdf {option}").exit_code == 2
    expect read_file("old.pdf") == "old"
  })
}

test "a material that's out of range, or isn't a whole number, is named" with scenarios {
  (option, low, high) =
    each(("--stick-length", 190, 600), ("--ten-sticks", 0, 300), ("--card-weight", 200, 1500))
  with_tool(() => {
    for value in [
      "{low - 1}",
      "{high + 1}",
      "12.5",
      "250.0",
      "2e2",
      "0xfa",
      "250g",
      "9".repeat(30),
      "",
    ] {
      run = run_command("old.pdf {option} {value}")
      expect run.exit_code == 2 and run.stdout == ""
      expect run.stderr.lines()[0].contains(option)
    }

    expect read_file("old.pdf") == "old"
  })
}

test "a punch that isn't a whole number from 3 to 6 is named" with scenarios {
  with_tool(() => {
    for value in ["2", "7", "0", "-4", "4.5", "4.0", "4mm", "9".repeat(30), ""] {
      run = run_command("old.pdf --eye-punch {value}")
      expect run.exit_code == 2 and run.stdout == ""
      expect run.stderr.lines()[0].contains("--eye-punch")
    }

    expect read_file("old.pdf") == "old"
    expect run_command("--help").stdout.contains("--eye-punch MM")
  })
}

test "a file that can't be saved exits with 1" with scenarios {
  with_tool(() => {
    expect run_command("nowhere/a.pdf -n 1") == CommandResult {
      exit_code: 1,
      stderr: "mobile: \"nowhere/a.pdf\": no such file or folder\n",
    }
  })
}

test "a kill, a power loss or a failing disk leaves the old file or the whole new one"
    with scenarios {
  with_tool(() => check_all_or_nothing("old.pdf -n 1 --seed 7"))
}

pub fn pdf_for(options: Str) -> Text {
  expect run_command("m.pdf {options}").exit_code == 0
  read_file("m.pdf") else panic("a run that succeeds has saved its file")
}
