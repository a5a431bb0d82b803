// These tests run the real main on a simulated machine.
import extra/tui
import server/scenarios {
  CommandResult, HostProcess, becomes_true, read_file, run_command, start_command, write_file,
}
import ./samples

const list = """
  address,date,kind,label,visit,embeds
  http://a.org/home,2001-03-04,page,H1,v1,
  http://a.org/news,2001-03-05,page,N1,v1,
  """

fn with_machine(scene: fn()) {
  scenarios.run(main, autostart: false, files: [("list.csv", list)], scene)
}

fn screen(process: HostProcess) -> Text {
  var pane = tui.Pane.new(80, 24, 0)
  _ = pane.push(process.terminal_output().bytes)
  pane.frame(0).text()
}

// Types the keys, and waits for the screen to show the text.
fn press(process: HostProcess, keys: Str, expected: Str) {
  process.type_text(keys)
  expect becomes_true(1s, () => screen(process).contains(expected))
}

fn start() -> HostProcess {
  process = start_command("list.csv work", has_terminal: true)
  press(process, "", "Unsorted")
  process
}

test "the pages are listed, q quits, and Ctrl-C isn't a success" with scenarios {
  (key, exit_code) = each(("q", 0), ("\x03", 130))
  with_machine(() => {
    process = start()
    expect screen(process).contains("/news")
    process.type_text(key)
    expect process.wait_for_exit(1s) == exit_code
  })
}

test "it says what's wrong with the list, or that there's no terminal" with scenarios {
  with_machine(() => {
    expect run_command("list.csv work").stderr.contains("can't use the terminal")
    expect run_command("nothing.csv work").stderr.contains("can't read the list")
    write_file("list.csv", list.replace("N1", ""))
    expect run_command("list.csv work") == CommandResult {
      exit_code: 1,
      stderr: "editions: line 3 of the list: the label is missing\n",
    }
  })
}

test "an edition that's on the screen outlasts a kill or a power cut" with scenarios {
  cuts_power = each(false, true)
  with_machine(() => {
    first = start()
    press(first, "n\tSpring\r", "Made edition")
    if cuts_power { scenarios.power_loss() } else { first.signal(:kill) }
    _ = first.wait_for_exit(1s)
    expect screen(start()).contains("2001-03-04 Spring")
  })
}

test "a second curator is kept out of the folder until the first has left" with scenarios {
  with_machine(() => {
    first = start()
    expect run_command("list.csv work")
      == CommandResult { exit_code: 1, stderr: "editions: that folder is open in another window\n" }
    press(first, "n\tSpring\r", "Made edition")
    first.type_text("q")
    expect first.wait_for_exit(1s) == 0 and screen(start()).contains("Spring")
  })
}

test "a saved file that can't be used is left alone" with scenarios {
  with_machine(() => {
    write_file("work/editions.json", "shopping list")
    result = run_command("list.csv work")
    expect result.exit_code == 1 and result.stderr.contains("can't use editions.json")
    expect read_file("work/editions.json") == "shopping list"
  })
}

test "an export writes each edition, and clears away only those that are gone" with scenarios {
  with_machine(() => {
    write_file("work/export/notes.csv", "mine")
    process = start()
    press(process, "n\r1x", "Exported 1 edition to work/export.")
    expect scenarios.holds(read_file("work/export/2001-03-04.csv"), "page,http://a.org/home,")
    expect scenarios.holds(read_file("work/export/2001-03-04.html"), "<h3>http://a.org/home</h3>")

    press(process, "\x1b[Ce\x7f9\r", "Changed edition")
    press(process, "x", "Exported")
    expect scenarios.holds(read_file("work/export/2001-03-09.csv"), "consistent,2001-03-04,H1")
    expect read_file("work/export/2001-03-04.{each("csv", "html")}") is none
    expect read_file("work/export/notes.csv") == "mine"
  })
}

test "an export leaves the curator's own file alone, although it's named for a date"
    with scenarios {
  with_machine(() => {
    write_file("work/export/2026-12-01.csv", "my accounts")
    process = start()
    press(process, "n\rx", "Exported 1 edition")
    expect read_file("work/export/2026-12-01.csv") == "my accounts"
    write_file("work/export/2001-03-04.html", "my essay")
    press(process, "x", "Not exported: export/2001-03-04.html isn't from an export. Move it away.")
  })
}

test "an export that fails says so" with scenarios {
  with_machine(() => {
    write_file("work/export", "not a folder")
    press(start(), "n\rx", "The export didn't finish")
  })
}

test "a list that an export could erase is refused" with scenarios {
  with_machine(() => {
    write_file("work/export/2001-03-04.csv", list)
    expect run_command("work/export/2001-03-04.csv work").stderr.contains("could erase it")
  })
}

test "an address whose host isn't in ASCII is refused for that, and not as a part of one"
    with scenarios {
  with_machine(() => {
    for (address, reason) in [
      ("http://münchen.de/", "the host has to be in ASCII, in its xn-- form"),
      ("münchen.de/", "the address has to be whole, like http://example.org/"),
    ] {
      write_file("list.csv", list.replace("http://a.org/home", address))
      expect run_command("list.csv work")
        == CommandResult { exit_code: 1, stderr: "editions: line 2 of the list: {reason}\n" }
    }

    write_file("list.csv", list.replace("http://a.org/home", "http://xn--mnchen-3ya.de/é.html"))
    expect screen(start()).contains("2 pages")
  })
}

test "a list that has lost a pinned capture is refused, and the pin is kept for when it's back"
    with scenarios {
  with_machine(() => {
    write_file("list.csv", samples.two_visits)
    first = start()
    press(first, "n\r1\x1b[C\rc\x1b[F\r", "Pinned /s.css of 2001-06-01.")
    first.type_text("qq")
    expect first.wait_for_exit(1s) == 0
    work = read_file("work/editions.json")

    rows = samples.two_visits.lines().filter(row => not row.contains("s.css,2001-06-01"))
    write_file("list.csv", rows.join("\n"))
    expect run_command("list.csv work") == CommandResult {
      exit_code: 1,
      stderr: "editions: can't use editions.json: edition 2001-03-01 pins http://a.org/s.css "
        + "of 2001-06-01, which isn't in the list\n",
    }

    expect read_file("work/editions.json") == work

    write_file("list.csv", samples.two_visits)
    press(start(), "\x1b[Cr", "/s.css  2001-06-01")
  })
}

test "one argument, or three, is a wrong command line" with scenarios {
  with_machine(() => {
    expect run_command(each("list.csv", "list.csv work more")).exit_code == 2
  })
}

// Returns the message for a list that stops the program at the start.
fn refusal_of(bytes: [u8]) -> Text {
  write_file("list.csv", bytes)
  result = run_command("list.csv work")
  expect result.exit_code == 1
  result.stderr
}

test "a repeated column, a backslash in a path and a byte that isn't UTF-8 are refused"
    with scenarios {
  with_machine(() => {
    expect refusal_of("address,date,kind,label,visit,embeds,Label\n")
      .contains("line 1 of the list: two columns have the same name")
    expect refusal_of(list.replace("home", `a\b`))
      .contains("line 2 of the list: the address has to be whole, like http://example.org/")
    message = refusal_of(list.bytes.replace("home", [0xE9]))
    expect message.contains("can't read the list:") and message.contains("it isn't UTF-8 text")
  })
}
