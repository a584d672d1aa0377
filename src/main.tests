// These tests run the real main on a simulated machine.
import server/scenarios { CommandResult, run_command, start_command }

const sample: [u8] = embed "../sample/orders.mbox"
const sample_report: Str = embed "../sample/report.txt"

fn with_tool(scene: fn()) {
  scenarios.run(main, autostart: false, files: [("in", sample)], scene)
}

test "the sample mailbox, from a file or standard input" with scenarios {
  with_tool(() => {
    expected = CommandResult { exit_code: 1, stdout: sample_report }
    expect run_command("in") == expected
    expect run_command("-", input: sample) == expected
  })
}

test "a mailbox with nothing to review exits with 0" with scenarios {
  with_tool(() => {
    expect run_command("-")
      == CommandResult { stdout: "0 messages: 0 applied, 0 superseded, 0 unreadable\n" }
    mended = sample.replace("six months", "182 days")
    expect run_command("-", input: mended).exit_code == 0
  })
}

test "a mailbox that can't be read gives no report" with scenarios {
  with_tool(() => {
    expect run_command("x")
      == CommandResult { exit_code: 2, stderr: "replay-orders: \"x\": no such file or folder\n" }
    expect run_command("-", input: "Case: 1\n")
      == CommandResult { exit_code: 2, stderr: "replay-orders: this isn't an mbox file\n" }
    expect run_command("").exit_code == 2
  })
}

test "a report that's lost exits with 3" with scenarios {
  with_tool(() => {
    process = start_command("in")
    process.close_output()
    expect process.wait_for_exit(1m) == 3
  })
}
