import exec { FakeExec }

with Exec = FakeExec.new()

test "orphans are still listed after a suspension has used up the call's time" {
  _ = Exec.adopt_orphans()
  Exec.adopted.answer_next(:failed(:busy))
  expect adopted() == []
}
