// The command line: its options and exit codes. What the commands do is tested in init.tests,
// playing.tests, refusals.tests, show.tests and audit.tests.
import server/scenarios { run_command, start_command, write_file }
import ./fixtures { intrusion, view_after_intrusion }
import ./machine { failure, output_of, with_store }

test "a refusal, a wrong command line and damage each have their exit code" with scenarios {
  with_store(() => {
    write_file("other", "a x\n")
    expect output_of("init db schema") == ""
    expect run_command("init db other") == failure(1, "there's a store with another schema there")
    expect run_command("show db --source x") == failure(1, "there's no source named x")
    expect run_command("status none") == failure(1, "there's no store there, so make one with init")
    expect run_command("init new none") == failure(2, "none: no such file or folder")
    expect run_command("show").exit_code == 2

    write_file("other", "a x\nb")
    expect run_command("init new other") == failure(1, "line 2: b has no columns")
    write_file("db/schema", "scribbles")
    expect run_command("show db") == failure(3, "db/schema is damaged: its checksum is wrong")
  })
}

test "a reader that goes away ends the command quietly" with scenarios {
  with_store(() => {
    process = start_command("show db")
    process.close_output()
    expect process.wait_for_exit(1m) == 141 and process.stderr() == ""
  })
}

test "--until, --commit-every and --csv may be repeated, and the last value counts" with scenarios {
  with_store(() => {
    write_file("script", intrusion)
    _ = output_of("run db script --until 0 --until 99 --commit-every 1 --commit-every 2")
    expect output_of("show db") == view_after_intrusion
    expect run_command("show db --csv --csv") == run_command("show db --csv")
  })
}

test "only show takes --csv" with scenarios {
  with_store(() => {
    command = each("init db schema", "run db", "status db", "verify db", "compact db")
    result = run_command("{command} --csv")
    expect result.exit_code == 2 and result.stdout == "" and result.stderr.contains("--csv")
  })
}
