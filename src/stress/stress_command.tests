// Tests `stress` from its command line to its output.
import json
import server/scenarios { CommandResult }
import ../checkers/fast_checker
import ../main { run_tool, stressed }
import ../testing/designs { early_claim, two_locks }
import ../testing/samples { replay_text }

test "stress prints the run's size, then its threads, and then its steps" with scenarios {
  printed = """
    # 6 operations, 1 preemption, 24 steps
    thread P1: enqueue 1, enqueue 2
    thread C1: dequeue, dequeue
    thread M1: dequeue, enqueue 3
    run P1 3
    run M1 8
    run P1 5
    run C1 8

    """
  options = "--producers 1 --consumers 1 --mixed 1 --operations 2 --seed 3"
  expect stressed(early_claim(8), options) == CommandResult { stdout: printed }
}

test "stress prints a schedule that fails, and the same one for the same seed" with scenarios {
  options = "--operations 10 --producers 1 --mixed 1"
  printed = stressed(early_claim(8), options).stdout
  run = replay_text(early_claim(8), printed)
  expect run.threads == ["P1", "C1", "C2", "M1"] and run.operations.size == 40
  expect fast_checker.check(8, run.history, :quick) == :violated
  expect stressed(early_claim(8), options) == CommandResult { stdout: printed }
  expect stressed(early_claim(8), "{options} --seed 2").stdout != printed
}

test "stress says when it finds nothing" with scenarios {
  options = each("--operations 10", "--operations 0", "--producers 0 --consumers 0")
  expect stressed(two_locks(8), "--runs 20 {options}")
    == CommandResult { exit_code: 1, stderr: "qshrink: no failure in 20 runs\n" }
}

test "a missing or invalid model is refused" with scenarios {
  expect run_tool("stress x", [])
    == CommandResult { exit_code: 2, stderr: "qshrink: \"x\": no such file or folder\n" }

  no_room = `{"capacity": 0, "enqueue": {"sync": "cas"}, "dequeue": {"sync": "cas"}}`
  expect run_tool("stress m.json", [("m.json", no_room)])
    == CommandResult { exit_code: 2, stderr: "qshrink: m.json: \"capacity\": must be at least 1\n" }
}

test "a model whose counters wrap in the middle of a lap is refused" with scenarios {
  source = `{"capacity": 4, "counters_wrap_at": 6, "enqueue": {"sync": "lock"}, "dequeue": {"sync": "cas"}}`
  expect run_tool("stress m.json", [("m.json", source)]) == CommandResult {
    exit_code: 2,
    stderr: "qshrink: m.json: counters_wrap_at must be a multiple of capacity, and larger than it\n",
  }
}
