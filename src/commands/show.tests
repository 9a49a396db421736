import server/scenarios { CommandResult, run_command }
import ../main { with_tool }

test "show lists the tones" with scenarios {
  expected = """
    400 samples at 8000 Hz, in 38 bytes: 1.0 ms of silence, 0.5 ms of attack and 1 tone
    pitch Hz  level dB  phase deg  half-life ms
     1000.00      -6.0         90          13.3

    """
  with_tool(() => {
    expect run_command("show bell.clink") == CommandResult { stdout: expected }
  })
}
