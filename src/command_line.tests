// These run main as a whole process, since --help ends it without returning.
import server/scenarios { CommandResult, run_command }
import ./main

test "a seed that isn't a number is refused" with scenarios {
  scenarios.run(main.main, autostart: false, () => {
    expect run_command("--seed x") == CommandResult {
      exit_code: 2,
      stderr: "crystals: --seed has to be an integer (see --help)\n",
    }
  })
}

test "--help names the option" with scenarios {
  scenarios.run(main.main, autostart: false, () => {
    help = run_command("--help")
    expect help.exit_code == 0 and help.stdout.contains("--seed N")
  })
}
