// The command line and the exit codes. Each command's own tests are in scenes/.
import server/scenarios { CommandResult, run_command, start_command, write_file }
import ./scenes/helpers { families, papa, with_families }

test "--book chooses another file" with scenarios {
  with_families(() => {
    expect papa("--book other.json families -", "family,valley,altitude\nCcori,Lares,3600")
      == "Recorded 1 family. The book now has:\n  Lares: 1 family"
  })
}

test "a missing file or a wrong command exits with 2" with scenarios {
  with_families(() => {
    expect run_command("families x")
      == CommandResult { exit_code: 2, stderr: "papa: \"x\": no such file or folder\n" }
    expect run_command("plant").exit_code == 2
  })
}

test "a reader that goes away ends the tool with 141" with scenarios {
  with_families(() => {
    write_file("families.csv", families)
    process = start_command("families families.csv")
    process.close_output()
    expect process.wait_for_exit(1m) == 141
  })
}
