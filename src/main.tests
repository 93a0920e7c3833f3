// These tests run the real main on a simulated machine.
import sim
import extra/tui
import server/scenarios { HostProcess, becomes_true, read_file, run_command, start_command }
import ./helpers { down }
import ./shows { older_sample }
import ./typing { fill_stage }

fn with_machine(scene: fn()) { scenarios.run(main, autostart: false, scene) }

fn screen(process: HostProcess) -> Text {
  var pane = tui.Pane.new(80, 24, 0)
  _ = pane.push(process.terminal_output().bytes)
  pane.frame(0).text()
}

// Types the keys, and waits for the screen to show the text.
fn press(process: HostProcess, keys: Str, expected: Str) {
  process.type_text(keys)
  expect becomes_true(2s, () => screen(process).contains(expected))
}

fn open_sample() -> HostProcess {
  process = start_command("show --sample", has_terminal: true)
  press(process, "", "Pools on faces")
  process
}

// None if the file isn't a sound plot.
fn saved_plot() -> Plot? {
  Plot.from_json(try scenarios.read_file_bytes("show/plot.json")) catch _ { return none }
}

fn saved_lamp_count() -> Size? { saved_plot()?.lamps.size }

test "the example in README.md goes as it says" with scenarios {
  with_machine(() => {
    process = open_sample()
    expect screen(process).contains("No dimmer for 1 lamp")
    expect screen(process).contains("Door             100%   10%")
    press(
      process,
      "2{down.repeat(6)}",
      "It could share lamp 6's, at 90% in Sunset, 0% in Midnight.",
    )
    press(process, "m5", "2       2400 W  2000 W  6, 7")
    press(process, "p", "Open show/paperwork.html in a browser to print the three sheets.")
    process.type_text("q")
    expect process.wait_for_exit(10s) == 0
    expect read_file("show/paperwork.html") is some(html) and html.contains("Door is 100% lit")
  })
}

test "the last change is saved at q, Ctrl-C or a signal, and --sample doesn't replace it"
    with scenarios {
  (key, exit_code) = each(("q", 0), ("\x03", 130), ("", 143))
  with_machine(() => {
    process = open_sample()
    press(process, "x", "Lamp 2,")
    if key.is_empty() { process.signal(:term) } else { process.type_text(key) }
    expect process.wait_for_exit(10s) == exit_code and saved_lamp_count() == 6
    press(open_sample(), "", "Lamp 2,")
  })
}

test "a held rig opens again with its list, and with a removed lamp's number still taken"
    with scenarios {
  (keys, status): (Text, Text) = each(
    ("h" + fill_stage([(:dimmers, "6x2400")]), "Held, 1 to replug"),
    ("h\t\t\t\tx", "Held, 2 to replug"),
  )
  with_machine(() => {
    first = open_sample()
    press(first, "{keys}5", "To replug, with the power off")
    sheet = screen(first)
    first.type_text("q")
    expect first.wait_for_exit(10s) == 0

    second = open_sample()
    press(second, "5", "To replug, with the power off")
    expect screen(second) == sheet and sheet.contains(status)
    press(second, "1n", "Lamp 8,")
  })
}

test "removed lamps are listed the same when a renumbered show opens again" with scenarios {
  with_machine(() => {
    first = open_sample()
    press(first, "\x1b[Z2mh1\tx3r1\t\tx3r5", "PAR L158, Middle, 3.75 left (removed)")
    sheet = screen(first)
    first.type_text("q")
    expect first.wait_for_exit(10s) == 0

    second = open_sample()
    press(second, "5", "Profile L103, Front, 4.50 left (removed)")
    expect screen(second) == sheet
    press(second, "1n", "Lamp 6,")
    press(second, "n", "Lamp 7,")
  })
}

test "a show from before removed lamps had names is only saved once it's changed, and keeps its list"
    with scenarios {
  with_machine(() => {
    scenarios.write_file("show/plot.json", older_sample())
    first = open_sample()
    scenarios.wait(1s)
    first.type_text("q")
    expect first.wait_for_exit(10s) == 0 and read_file("show/plot.json") == older_sample()

    second = open_sample()
    second.type_text("xq")
    expect second.wait_for_exit(10s) == 0

    third = open_sample()
    press(third, "5", "To replug, with the power off")
    rows = [
      "Unknown lamp (removed) 1 none",
      "Profile L103, Front, 4.50 left (removed) 3 none",
      "7 none 1",
    ]
    lines = screen(third).lines().map(line => line.words().list().join(" "))
    expect rows.all(row => lines.any(line => line.starts_with("│{row} ")))
    expect screen(third).contains("Held, 3 to replug")
    press(third, "1n", "Lamp 8,")
    press(third, "hn", "Lamp 1,")
  })
}

test "a click opens a screen, and q closes the help before it ends the program" with scenarios {
  with_machine(() => {
    process = open_sample()
    column = screen(process).cut_text("Dimmers").0.size + 1
    press(process, "\x1b[<0;{column};1M\x1b[<0;{column};1m", "Dimmer sheet")
    press(process, "?", "To start")
    process.type_text("q")
    scenarios.wait(1s)
    expect not screen(process).contains("To start") and process.exit_code() is none
    process.type_text("q")
    expect process.wait_for_exit(10s) == 0
  })
}

test "a renumbered show opens again with the same sheets" with scenarios {
  (keys, sheet) = (each("", "h\t\t\t\tx"), each(3..=5))
  with_machine(() => {
    first = open_sample()
    press(first, "{keys}3r", "Renumbered 4 lamps.")
    press(first, "{sheet}", "quit")
    shown = screen(first)
    first.type_text("q")
    expect first.wait_for_exit(10s) == 0

    second = open_sample()
    press(second, "{sheet}", "scroll")
    expect screen(second) == shown
    press(second, "3r", "Nothing to renumber.")
  })
}

test "a power cut leaves the plot as it was before a change or after it" with scenarios {
  delay = 100ms * each(0..15)
  with_machine(() => {
    process = open_sample()
    scenarios.wait(1s)
    scenarios.set_disk_fault(:slow(50ms), optional: true)
    process.type_text("x")
    scenarios.wait(delay)
    scenarios.power_loss()
    expect saved_lamp_count() == 6 or (delay < 1400ms and saved_lamp_count() == 7)
  })
}

test "a second copy can't open the same show" with scenarios {
  with_machine(() => {
    first = open_sample()
    press(first, "x", "Lamp 2,")
    second = run_command("show", has_terminal: true)
    expect second.exit_code == 1 and second.stderr.contains("that show is already open")
    first.type_text("q")
    expect first.wait_for_exit(10s) == 0 and saved_lamp_count() == 6
  })
}

test "a file that isn't a valid plot is left alone" with scenarios {
  good = json.parse(sample().to_json()).json()
  (from, to) = each(
    (`{"stage"`, "shopping"),
    (`"bar":1`, `"bar":2`),
    (`"offset":450`, `"offset":501`),
    ("[0,90,0]", "[0,90]"),
    ("[0,90,0]", "[0,101,0]"),
    (`"number":2`, `"number":1`),
    (`"watts":650`, `"watts":-650`),
    (`"scenes"`, `"held":{"record":[],"pins":[[1,-1]]},"scenes"`),
    (`"scenes"`, `"held":{"record":[[1,0],[1,1]],"pins":[]},"scenes"`),
    (`"title"`, `"newer":1,"title"`),
  )
  with_machine(() => {
    scenarios.write_file("show/plot.json", good.replace(from, to))
    outcome = run_command("show", has_terminal: true)
    expect outcome.exit_code == 1 and outcome.stderr.contains("isn't a valid plot")
    expect read_file("show/plot.json") == good.replace(from, to)
  })
}

test "a show that was saved with faces at 160 m opens, and can be mended" with scenarios {
  var show = sample()
  show.stage.face_height = 16_000
  with_machine(() => {
    scenarios.write_file("show/plot.json", show.to_json())
    process = start_command("show", has_terminal: true)
    press(process, "", "Pools on faces, at 160.00 m")
    press(process, fill_stage([(:face_height, "1.60")]), "Pools on faces, at 1.60 m")
    process.type_text("q")
    expect process.wait_for_exit(10s) == 0 and read_file("show/plot.json") == sample().to_json()
  })
}

test "a plot that can't be read isn't taken for a new show" with scenarios {
  with_machine(() => {
    // A folder in its place makes the read fail, and not the calls before it.
    scenarios.write_file("show/plot.json/notes", "")
    outcome = run_command("show", has_terminal: true)
    expect outcome.exit_code == 1 and outcome.stderr.contains("can't read the plot")
  })
}

test "a change is saved in about half a second, whatever the designer does next" with scenarios {
  (first, repeated) = each(("", ""), ("s", "a"), ("?", ""), ("5", ""), ("", "c"))
  with_machine(() => {
    process = open_sample()
    scenarios.wait(1s)
    process.type_text("x{first}")
    for _ in 0..6 {
      process.type_text(repeated)
      scenarios.wait(100ms)
    }

    scenarios.power_loss()
    expect saved_lamp_count() == 6
  })
}

test "an undo is saved, however far the save before it got" with scenarios {
  good_calls = each(0..12)
  with_machine(() => {
    process = open_sample()
    scenarios.wait(1s)
    scenarios.set_disk_fault(:error_after(good_calls), optional: true)
    process.type_text("x")
    scenarios.wait(700ms)
    scenarios.set_disk_fault(:ok)
    process.type_text("uq")
    expect process.wait_for_exit(10s) == 0 and saved_lamp_count() == 7
  })
}

test "whatever fails, the plot is whole, and it's the new one after a clean exit" with scenarios {
  var changed = sample()
  changed.remove_lamp(0)
  with_machine(() => {
    scenarios.write_file("show/plot.json", sample().to_json())
    var exit_code: Int? = none
    simulate(() => {
      process = start_command("show", has_terminal: true)
      process.type_text("x")
      scenarios.wait(1s)
      process.type_text("q")
      exit_code = process.wait_for_exit(1m)
    })

    saved = read_file("show/plot.json")
    expect saved == changed.to_json() or (exit_code != 0 and saved == sample().to_json())
  })
}

test "of three copies that start together, just one gets the show" with scenarios {
  with_machine(() => simulate(only: [], () => {
    // A copy that was held up until the first had quit would rightly get the show too.
    sim.set_max_delay(10ms)
    copies = List.filled_by(3, _ => start_command("show --sample", has_terminal: true))
    scenarios.wait(1s)
    for process in copies.filter(started => started.exit_code() is none) { process.type_text("xq") }
    exit_codes = copies.filter_map(process => process.wait_for_exit(10s))
    expect exit_codes.sorted() == [0, 1, 1] and saved_lamp_count() == 6
  }))
}

test "a save that fails is shown, and tried again" with scenarios {
  with_machine(() => {
    process = open_sample()
    scenarios.set_disk_fault(:full)
    press(process, "x", "Not saved")
    scenarios.set_disk_fault(:ok)
    expect becomes_true(
      2s,
      () => saved_lamp_count() == 6 and not screen(process).contains("Not saved"),
    )
  })
}

test "a plot that can't be saved at the end is printed" with scenarios {
  with_machine(() => {
    process = open_sample()
    scenarios.set_disk_fault(:full)
    process.type_text("xq")
    expect process.wait_for_exit(10s) == 1
    expect process.terminal_output().contains(`"title": "The Late Guest"`)
  })
}

// Opens the sample, removes a lamp, and waits for that to be saved.
fn open_and_save() -> HostProcess {
  process = open_sample()
  press(process, "x", "Lamp 2,")
  scenarios.wait(1s)
  process
}

test "a saved plot that's been deleted or cut short is saved again at the end" with scenarios {
  (is_deleted, is_signal) = (each(true, false), each(true, false))
  with_machine(() => {
    process = open_and_save()
    saved = read_file("show/plot.json") else panic("it's been saved")
    if is_deleted {
      scenarios.remove_file("show/plot.json")
    } else {
      scenarios.write_file("show/plot.json", saved[..200])
    }

    if is_signal { process.signal(:term) } else { process.type_text("q") }
    expect process.wait_for_exit(10s) == if is_signal { 143 } else { 0 }
    expect read_file("show/plot.json") == saved
  })
}

test "a sound plot that someone put in its place is left alone at the end" with scenarios {
  with_machine(() => {
    process = open_and_save()
    scenarios.write_file("show/plot.json", sample().to_json())
    process.type_text("q")
    expect process.wait_for_exit(10s) == 0 and saved_lamp_count() == 7
  })
}

// What can happen to the saved plot while its show is open. A number is a place in the file.
type Mishap = deleted | cut(u16) | overwritten(u16, u8) | replaced | made_a_folder | made_unreadable

fn Mishap.happen(self) {
  var bytes = scenarios.read_file_bytes("show/plot.json") else panic("it's been saved")
  scenarios.remove_file("show/plot.json")
  match self {
    :deleted => return
    :made_a_folder => return scenarios.write_file("show/plot.json/notes", "")
    :cut(at) => bytes.truncate(at % bytes.size)
    :overwritten(at, byte) => bytes[at % bytes.size] = byte
    :replaced | :made_unreadable => bytes = copy sample().to_json().bytes
  }

  scenarios.write_file("show/plot.json", bytes)
  if self is :made_unreadable {
    scenarios.main_host().edit_disk(disk => disk.denied.push("show/plot.json"))
  }
}

test "whatever became of the file, the show is saved or printed, or a sound plot is left alone" (
  mishap: Mishap,
  changes_again: Bool,
) with scenarios {
  (key, usual_code) = each(("q", 0), ("\x03", 130), ("", 143))
  var show = sample()
  show.remove_lamp(0)
  with_machine(() => {
    process = open_and_save()
    mishap.happen()
    found = scenarios.read_file_bytes("show/plot.json")
    is_sound = saved_plot() is not none
    if changes_again {
      press(process, "x", "Lamp 3,")
      show.remove_lamp(0)
    }

    if key.is_empty() { process.signal(:term) } else { process.type_text(key) }
    exit_code = process.wait_for_exit(10s)
    is_printed = process.terminal_output().replace("\r", "").contains(show.to_json())
    expect is_printed == (mishap is :made_a_folder | :made_unreadable)
    expect exit_code == if is_printed and not key.is_empty() { 1 } else { usual_code }
    if is_printed or (is_sound and not changes_again) {
      expect scenarios.read_file_bytes("show/plot.json") == found
    } else {
      expect read_file("show/plot.json") == show.to_json()
    }
  })
}

test "it says so if there's no terminal" with scenarios {
  with_machine(() => {
    outcome = run_command("show")
    expect outcome.exit_code == 1 and outcome.stderr.contains("can't use the terminal")
  })
}

test "p writes the paperwork for the plot as it is now, or says that it couldn't" with scenarios {
  with_machine(() => {
    process = open_sample()
    press(process, "xp", "Open show/paperwork.html")
    expect read_file("show/paperwork.html") is some(html)
      and html.contains("<td>575 W</td><td>2</td>")
    scenarios.set_disk_fault(:full)
    press(process, "p", "Not printed")
  })
}
