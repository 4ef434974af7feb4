// These tests run the real main on a simulated machine.
import extra/tui
import server/scenarios {
  HostProcess, becomes_true, main_host, read_file, run_command, start_command, wait, write_file,
}
import sim
import tasks
import ./samples { flagged, sample_json }

fn with_sample(scene: fn()) {
  scenarios.run(main, autostart: false, files: [("roads.json", sample_json)], scene)
}

fn screen(editor: HostProcess) -> Text {
  var pane = tui.Pane.new(80, 24, 0)
  _ = pane.push(editor.terminal_output().bytes)
  pane.frame(0).text()
}

// Types the keys, and waits for the screen to show the text.
fn press(editor: HostProcess, keys: Str, expected: Str) {
  editor.type_text(keys)
  expect becomes_true(5s, () => screen(editor).contains(expected))
}

fn open_editor() -> HostProcess {
  editor = start_command("roads.json", has_terminal: true)
  press(editor, "", "Segments")
  editor
}

test "q is a success, and Ctrl-C isn't" with scenarios {
  with_sample(
    () => for (key, code) in [("q", 0), ("\x03", 130)] {
      editor = open_editor()
      expect screen(editor).contains("I-80 Reno-Fernley")
      editor.type_text(key)
      expect editor.wait_for_exit(5s) == code
    }
  )
}

test "a file that isn't a network is reported and left alone" with scenarios {
  with_sample(() => {
    write_file("list.txt", "milk")
    ended = run_command("list.txt", has_terminal: true)
    expect ended.exit_code == 1 and read_file("list.txt") == "milk"
  })
}

test "it says so if there's no terminal" with scenarios {
  with_sample(() => {
    ended = run_command("roads.json")
    expect ended.exit_code == 1 and ended.stderr.contains("can't use the terminal")
  })
}

test "a wrong command line exits with 2" with scenarios {
  with_sample(() => {
    expect run_command(each("", "roads.json extra", "--nope")).exit_code == 2
  })
}

fn saved() -> Network {
  network_file.decode((read_file("roads.json") else panic("the file is gone")).bytes)
}

test "a file that doesn't exist is created by the first change" with scenarios {
  scenarios.run(main, autostart: false, () => {
    editor = open_editor()
    expect screen(editor).contains("This file is new.") and read_file("roads.json") is none
    press(editor, "aMain Street\tA\tB\t0\t2\r", "Added Main Street.")
    expect saved().segments.find("Main Street") is not none
  })
}

test "a review carries on after the editor is killed" with scenarios {
  with_sample(() => {
    first = open_editor()
    press(first, "/reno-fern\rs32\rnc", "2 permits to review")
    first.signal(:kill)
    press(open_editor(), "n", "╭ P-1002 Turbine blade")
  })
}

test "whatever fails, a split is saved whole or not at all, and is saved if it's shown"
    with scenarios {
  with_sample(() => {
    editor = open_editor()
    simulate(() => {
      editor.type_text("/reno-fern\rs32\r")
      wait(1s)
    })

    if screen(editor).contains("3 permits flagged")
        or read_file("roads.json") != sample_json.utf8() {
      expect saved().segments.by_id.size() == 7
        and flagged(saved()) == ["P-1001", "P-1002", "P-1004"]
    }
  })
}

test "of three clerks who split at once, one succeeds and the others are told" with scenarios {
  with_sample(() => {
    editors = [open_editor(), open_editor(), open_editor()]
    simulate(only: [], () => {
      _ = tasks.map_index(3, index => editors[index].type_text("s{index + 1}\r"))

      // The simulation may pause an editor for seconds while the others wait for their turn.
      expect becomes_true(
        1m,
        () => editors.all(editor => screen(editor).contains("1 permit to review")),
      )
    })

    expect editors.count(editor => screen(editor).contains("Someone else changed the file")) == 2
    winner =
      editors.find_where(editor => screen(editor).contains("Split at")) else panic("nobody won")
    expect saved().segments.by_id.size() == 7
    expect saved().permits.values[0].flags.map(flag => flag.milepost.units) == [(winner + 1) * 1000]
  })
}

test "a change isn't called lost, however soon after the disk fails someone saves on top of it"
    with scenarios {
  with_sample(() => {
    editor = open_editor()

    // The new file is synced and takes the old one's place, but its folder can't be synced.
    main_host().edit_disk(disk => { disk.syncs_before_failure = 1 })
    operation = each(1..=40)
    (_, interruption) = sim.pause_at_file_operation(
      operation,
      1m,
      () => press(editor, "/reno-fern\rs32\r", "saved"),
      _ => if not flagged(saved()).is_empty() {
        main_host().edit_disk(disk => { disk.files["roads.json"].push('\n') })
      },
    )

    if operation == 40 { expect interruption is none }  // So no operation was left out.
    expect flagged(saved()).size == 3 and screen(editor).contains("may or may not be saved")
  })
}
