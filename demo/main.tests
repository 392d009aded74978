import system { FakeLog, FakeStdout }

test "the demo prints its plan" {
  var stdout = FakeStdout.new()
  code = with Console = edit stdout, Log = FakeLog.new() { main() }
  expect code == 0
  expect stdout.out.utf8_lossy().lines() == [
    `Render: {small: 4} or {large: 1, license: 1}`,
    `Train: {gpu: 1} or {large: 1}`,
    `Either job: {small: 4} or {gpu: 1} or {large: 1}`,
    `Both, sharing resources: {small: 4, gpu: 1} or {small: 4, large: 1} or {large: 1, license: 1}`,
    `Both, each with its own: {small: 4, gpu: 1} or {small: 4, large: 1}`
      + ` or {large: 1, license: 1, gpu: 1} or {large: 2, license: 1}`,
    `Is {small: 3, large: 1} enough for that? false`,
    `Still missing: {small: 1} or {license: 1, gpu: 1} or {large: 1, license: 1}`,
    `Too little to render: at most {small: 3, large: 0}`,
    `Too little to render: at most {small: 3, license: 0}`,
    `The cheapest way to run both:`,
    `job 1 takes {small: 4}`,
    `job 2 takes {large: 1}`,
    `buy {small: 1} for 10`,
    `{} is left`,
  ]
}
