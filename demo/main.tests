import system { FakeLog, FakeStdout }

test "the pilot guide settles, with a floating table and room for the reference that cycles" {
  var stdout = FakeStdout.new()
  code = with Console = edit stdout, Log = FakeLog.new() { main() }
  printed = stdout.out.utf8_lossy()
  expect code == 0
  expect printed.contains("| Preface.....................ii |")
  expect printed.contains("| warning on the facing page.    |")
  expect printed.contains("| the chart on page 4.           |")
  expect printed.contains("| table overleaf.                |")
  expect printed.cut_text("its third hour").1?.contains("| Spring |") == true
  expect printed.ends_with("room was kept for: on the facing page, overleaf.\n")
}
