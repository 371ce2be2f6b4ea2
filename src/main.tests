// These helpers run the real main on a simulated machine. The tests that use them are in command/,
// by subject.
import server/scenarios { CommandResult, read_file_bytes, run_command, write_file }
import ./canvas { Canvas }
import ./viewer

pub fn with_tool(scene: fn()) {
  scenarios.run(main, autostart: false, files: [("a-file", "")], scene)
}

pub fn frame_path(folder: Str, frame: Int) -> Text { "{folder}/frame-{frame.zero_pad(4)}.ppm" }

pub fn saved_frame(frame: Int) -> Canvas {
  viewer.from_ppm(read_file_bytes(frame_path("frames", frame)) else panic("no frame"))
}

// No test saves more than three frames.
pub fn frames_in(folder: Str) -> List<List<u8>?> {
  List.filled_by(3, frame => read_file_bytes(frame_path(folder, frame)))
}

pub fn run_plan(plan: [u8], arguments: Str) -> CommandResult {
  write_file("yard.txt", plan)
  run_command("--plan yard.txt {arguments}")
}

test "it refuses a schedule that makes no sense" with scenarios {
  arguments = each("--days 0", "--frames 0", "--from-day 0", "--from-day 61", "--days 4294967296")
  with_tool(() => {
    result = run_command(arguments)
    expect result.exit_code == 2 and result.stdout == ""
    expect result.stderr.contains(arguments.cut(' ').0)
  })
}

test "it refuses a first frame that's after the last day" with scenarios {
  with_tool(() => {
    result = run_command("--days 5 --from-day 6")
    expect result.exit_code == 2 and result.stdout == "" and result.stderr.contains("--from-day")
  })
}
