// What happens to a real run's folder is tested in command/saving.tests.

expect frame_name(7, frames: 10_000) == "frame-0007.ppm"
expect frame_name(7, frames: 10_001) == "frame-00007.ppm"

test "a stray is any frame that wouldn't be replaced" {
  names = ["frame-0002.ppm", "frame-0003.ppm", "frame-00001.ppm", "frame-0009.png", "frame-x.ppm"]
  expect names.filter(name => is_stray_frame(name, frames: 3))
    == ["frame-0003.ppm", "frame-00001.ppm"]
}
