// These tests run the real main on a simulated machine.
import server/scenarios { CommandResult, run_command }
import ./checker
import ./samples

const early_claim: [u8] = embed "../examples/early-claim.json"
const two_locks: [u8] = embed "../examples/two-locks.json"

fn with_tool(scene: fn()) {
  files: List<(Str, [u8])> = [
    ("early-claim.json", early_claim),
    ("two-locks.json", two_locks),
    ("no-room.json", `{"capacity": 0, "enqueue": {"sync": "cas"}, "dequeue": {"sync": "cas"}}`),
  ]
  scenarios.run(main, autostart: false, files: files, scene)
}

test "stress prints a schedule that fails, and the same one for the same seed" with scenarios {
  with_tool(() => {
    arguments = "stress early-claim.json --operations 10 --producers 1 --mixed 1"
    printed = run_command(arguments).stdout
    run = samples.replay_text(model.parse(early_claim), printed)
    expect run.threads == ["P1", "C1", "C2", "M1"] and run.operations.size == 40
    expect not checker.is_linearizable(8, run.history)
    expect run_command(arguments) == CommandResult { stdout: printed }
    expect run_command("{arguments} --seed 2").stdout != printed
  })
}

test "stress says when it finds nothing" with scenarios {
  with_tool(() => {
    options = each("--operations 10", "--operations 0", "--producers 0 --consumers 0")
    expect run_command("stress two-locks.json --runs 20 {options}")
      == CommandResult { exit_code: 1, stderr: "qshrink: no failure in 20 runs\n" }
  })
}

test "a missing or invalid model is refused" with scenarios {
  with_tool(() => {
    expect run_command("stress x")
      == CommandResult { exit_code: 2, stderr: "qshrink: \"x\": no such file or folder\n" }
    expect run_command("stress no-room.json") == CommandResult {
      exit_code: 2,
      stderr: "qshrink: no-room.json: \"capacity\": must be at least 1\n",
    }
  })
}
