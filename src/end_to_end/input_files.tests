// How the files are given, and what happens if one has a mistake.
import server/scenarios { CommandResult, run_command }
import ../main { sample, tight_report, with_tool }

test "standard input is read if there's no file" with scenarios {
  with_tool(() => {
    expect run_command("--budget 300", input: sample.utf8_lossy()).stdout == tight_report
    expect run_command("- --budget 300", input: sample.utf8_lossy()).stdout == tight_report
  })
}

test "a mistake in the file orders nothing" with scenarios {
  with_tool(() => {
    expect run_command("--budget 300", input: sample.utf8_lossy() + "Tea,Brew\n")
      == CommandResult { exit_code: 1, stderr: "reorder: line 7: expected 10 cells, but found 2\n" }
    expect run_command("--budget 300", input: sample.utf8_lossy() + "Milk 1L,B,0,0,1,1,1,,1,1\n")
      == CommandResult {
        exit_code: 1,
        stderr: "reorder: item \"Milk 1L\" is listed more than once\n",
      }
  })
}
