// These tests run the real main on a simulated machine.
import extra/tui
import server/scenarios {
  HostProcess, becomes_true, read_file, run_command, start_command, write_file,
}
import ./samples { sample_json }

fn with_sample(scene: fn()) {
  scenarios.run(main, autostart: false, files: [("roads.json", sample_json)], scene)
}

fn screen(editor: HostProcess) -> Text {
  var pane = tui.Pane.new(80, 24, 0)
  _ = pane.push(editor.terminal_output().bytes)
  pane.frame(0).text()
}

// Types the keys, and waits for the screen to show the text.
fn press(editor: HostProcess, keys: Str, expected: Str) {
  editor.type_text(keys)
  expect becomes_true(5s, () => screen(editor).contains(expected))
}

fn open_editor() -> HostProcess {
  editor = start_command("roads.json", has_terminal: true)
  press(editor, "", "Segments")
  editor
}

test "q is a success, and Ctrl-C isn't" with scenarios {
  with_sample(
    () => for (key, code) in [("q", 0), ("\x03", 130)] {
      editor = open_editor()
      expect screen(editor).contains("I-80 Reno-Fernley")
      editor.type_text(key)
      expect editor.wait_for_exit(5s) == code
    }
  )
}

test "a file that isn't a network is reported and left alone" with scenarios {
  with_sample(() => {
    write_file("list.txt", "milk")
    ended = run_command("list.txt", has_terminal: true)
    expect ended.exit_code == 1 and read_file("list.txt") == "milk"
  })
}

test "it says so if there's no terminal" with scenarios {
  with_sample(() => {
    ended = run_command("roads.json")
    expect ended.exit_code == 1 and ended.stderr.contains("can't use the terminal")
  })
}
