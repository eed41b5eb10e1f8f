// These tests run the real main on a simulated machine, and try each way that it stops without a
// report. The other tests of the whole command are in command/, with a file for each topic.
import server/scenarios { CommandResult, run_command, start_command }
import ./command/inputs { friday, tall_cards, tiny }

pub fn with_tool(scene: fn()) {
  scenarios.run(main, autostart: false, files: [("tiny", tiny)], scene)
}

// What the command does with a mistake in the file or the options.
pub fn bad_input(message: Str) -> CommandResult {
  CommandResult { exit_code: 2, stderr: "bingo: {message}\n" }
}

test "bad input is refused" with scenarios {
  with_tool(() => {
    expect run_command("x") == bad_input("\"x\": no such file or folder")
    expect run_command("", input: "") == bad_input("there are no cards")
    expect run_command("", input: "card\n7 7") == bad_input("line 2: 7 is on this card twice")
    scenarios.write_file("binary", [0xff])
    expect run_command("binary") == bad_input("the input isn't UTF-8 text")
  })
}

test "a thirteenth card is refused" with scenarios {
  input = "balls 4\npace 10s\ncheck 0s\ngap 0s\ntime 60s\nchance 95%\ngame house\n"
    + "card\n1 2\n".repeat(13)
  with_tool(() => {
    expect run_command("", input: input) == bad_input("line 32: there can be at most 12 cards")
  })
}

test "a prize that can't be counted exactly is refused, and not estimated" with scenarios {
  message = "bingo: \"line\" overlaps too much on these cards to count exactly in 1 MB. "
    + "Use fewer cards or shapes, or raise --memory\n"
  with_tool(() => {
    expect run_command("--memory 1", input: friday)
      == CommandResult { exit_code: 4, stderr: message }
  })
}

test "a prize with too many shapes for its cards is refused, whatever the memory" with scenarios {
  input = "balls 90\npace 10s\ncheck 0s\ngap 0s\ntime 600s\nchance 95%\ngame two-lines\n"
  message = "bingo: line 7: \"two-lines\" has too many shapes. A prize's shapes times the number "
    + "of cards can be at most 6500, and this is 561 times 12. Use fewer cards or shapes\n"
  options = each("--brief", "--memory 1", "--memory 1000000")
  with_tool(() => {
    expect run_command(options, input: input + tall_cards(34))
      == CommandResult { exit_code: 4, stderr: message }
  })
}

test "tall cards can play a prize with few shapes" with scenarios {
  input = "pace 10s\ntime 15m\nchance 95%\ngame house\n{tall_cards(34)}"
  with_tool(() => {
    expect run_command("--brief", input: input).stdout.contains("Program: 1 game in 0:15:00")
  })
}

test "a reader that goes away ends the tool with 141" with scenarios {
  with_tool(() => {
    process = start_command("tiny")
    process.close_output()
    expect process.wait_for_exit(1m) == 141
  })
}
