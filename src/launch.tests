import exec { FakeExec, Orphan }

with Exec = FakeExec.new()

test "orphans are still listed after a suspension has used up the call's time" {
  _ = Exec.adopt_orphans()
  Exec.adopted.answer_next(:failed(:busy))
  expect adopted() == []
}

type OrphanCall = adopted | unreaped | take_adopted

test "orphans are listed and reaped, whichever calls are suspended" (suspended: List<OrphanCall>) {
  _ = Exec.adopt_orphans()
  Exec.orphans = [Orphan { pid: 7, is_running: true }, Orphan { pid: 8 }]
  for call in suspended {
    match call {
      :adopted => Exec.adopted.answer_next(:failed(:busy))
      :unreaped => Exec.unreaped.answer_next(:failed(:busy))
      :take_adopted => Exec.take_adopted.answer_next(:failed(:busy))
    }
  }

  expect adopted() == [7]
  expect reap_orphans()
  expect not reap_orphans()
}
