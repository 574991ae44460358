// Wrong command lines, and --new-keys.
import server/scenarios { run_command, write_file }
import ./buildings { monday, tuesday }
import ./harness { Run, expect_refused, given, register_header }

test "a wrong command line" with scenarios {
  (command, message) = each(
    ("x out", "\"x\": no such file or folder"),
    ("list", "too few arguments for LIST FOLDER: expected 2 (see --help)"),
    (
      "list out --now soon",
      "--now must be a date and a time with no zone, such as 2027-01-06T06:00 (see --help)",
    ),
  )
  given([monday], () => {
    write_file("list", monday.list)
    expect_refused(command, message)
  })
}

test "--tenants and --site go together" with scenarios {
  given([monday], () => {
    write_file("tenants", register_header)
    expect_refused(
      Run { ..tuesday, options: each("--tenants tenants", "--site site") }.command(),
      "--tenants and --site have to be given together (see --help)",
    )
  })
}

test "--new-keys prints that many keys, which differ and draw on the whole alphabet"
    with scenarios {
  given([], () => {
    outcome = run_command("--new-keys 100")
    keys = outcome.stdout.lines()
    expect outcome.exit_code == 0 and keys.size == 100 and Set.of(keys).size == 100
    expect keys.all(key => key.size == 32)
    expect Set.of(keys.join("").bytes) == Set.of("0123456789abcdefghijklmnopqrstuvwxyz".bytes)

    another = run_command("--new-keys=1").stdout
    expect another.size == 33 and not outcome.stdout.contains(another)
  })
}

test "--new-keys takes a number from 1 to 10,000, and nothing else" with scenarios {
  (command, problem) = each(
    ("--new-keys", "needs a value after it: N"),
    ("--new-keys 0", "must be 1 to 10000"),
    ("--new-keys 10001", "must be 1 to 10000"),
    ("--new-keys many", "has to be an integer"),
    ("--new-keys 1 --allow-mass-cancel", "has to be given alone"),
    ("--new-keys 1 --tenants tenants --site site", "has to be given alone"),
    ("list out --new-keys 1", "has to be given alone"),
  )
  given([monday], () => {
    write_file("list", tuesday.list)
    expect_refused(command, "--new-keys {problem} (see --help)")
  })
}
