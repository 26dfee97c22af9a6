import system { FakeLog, FakeStdout }

test "the demo prunes the build folder, and stops at the loop" {
  var stdout = FakeStdout.new()
  code = with Console = edit stdout, Log = FakeLog.new() { main() }
  expect code == 0
  expect stdout.out.utf8_lossy().trim_end() == """
    ./
      ./build/
      ./build was pruned
      ./docs/
        ./docs/guide.md, 300 bytes
      ./docs has 300 bytes in 1 file
      ./lost/
      ./lost couldn't be read: damaged
      ./src/
        ./src/io.c, 800 bytes
        ./src/main.c, 1200 bytes
        ./src/manual/, through a link
          ./src/manual/guide.md, 300 bytes
        ./src/manual has 300 bytes in 1 file
        ./src/top, a loop
      ./src has 2300 bytes in 3 files
    . has 2600 bytes in 4 files
    """
}
