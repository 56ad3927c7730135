import server/scenarios { CommandResult, run_command }

test "an empty text file is refused" with scenarios {
  scenarios.run(main, autostart: false, files: [("empty.txt", "")], () => {
    expect run_command("tiny empty.txt")
      == CommandResult { exit_code: 1, stderr: "the text file is empty\n" }
  })
}
