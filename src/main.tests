// These tests run the real main on a simulated machine.
import server/scenarios { run_command }

test "it introduces the neighbors" with scenarios {
  scenarios.run(main, autostart: false, () => {
    expect run_command("").stdout.starts_with("Ada has 320 tiles.\nBruno has 320 tiles.\n")
  })
}
