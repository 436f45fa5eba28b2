import server/scenarios { CommandResult, check_concurrent, run_command, set_disk_fault }

const readme: [u8] = embed "../README.md"
const source: [u8] = embed "scores.stet"

test "this is the program that the README shows" {
  body = source.cut_bytes("\n\n").1 else panic("a blank line follows the imports")
  expect readme.contains(body)
}

test "two runs at once act as if one ran after the other" with scenarios {
  set_time_limit(120s)
  scenarios.run(main, autostart: false, () => {
    if each(false, true) { expect run_command("").exit_code == 0 }
    check_concurrent("", "")
  })
}

test "a first run that stops before the volume is made doesn't stop the next" with scenarios {
  scenarios.run(main, autostart: false, () => {
    set_disk_fault(:full)
    expect run_command("").exit_code == 1
    set_disk_fault(:ok)
    expect run_command("") == CommandResult { stdout: "team 7 solved B\n\n" }
  })
}

// A failed sync is left out, since the next run can't tell that there was one (see README.md).
test "whatever stops a run, the next one starts, and has every line that was shown" with scenarios {
  set_time_limit(120s)
  scenarios.run(main, autostart: false, () => {
    before = each(0, 1)
    for _ in 0..before { expect run_command("").exit_code == 0 }
    stopped = simulate(only: [:crash, :power_loss, :disk_full], () => run_command(""))
    next = run_command("")
    lines = next.stdout.count("team 7 solved B\n")
    expect next.exit_code == 0
    expect lines == before + 2 or (lines == before + 1 and stopped.stdout.is_empty())
  })
}
