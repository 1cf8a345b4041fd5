// These tests call the real C code.
import ./helpers { blocks }

test "each area keeps its own blocks, oldest first" {
  var recorder = Recorder.open([2, 3])
  expect recorder.record(1, 0, 2, false) == Recording { stored: 2, overwritten: [] }
  expect recorder.record(0, 1, 2, true) == Recording { stored: 2, overwritten: [] }
  expect recorder.contents() == blocks("1.0 1.1 0.0 0.1")
}

test "a full area wraps around onto its oldest blocks" {
  var recorder = Recorder.open([3])
  _ = recorder.record(0, 0, 2, false)
  expect recorder.record(0, 1, 5, false)
    == Recording { stored: 5, overwritten: blocks("0.0 0.1 1.0 1.1") }
  expect recorder.contents() == blocks("1.2 1.3 1.4")
}

test "recording stops at a protected block" {
  var recorder = Recorder.open([3])
  _ = recorder.record(0, 0, 1, false)
  _ = recorder.record(0, 1, 1, true)
  expect recorder.record(0, 2, 4, each(false, true))
    == Recording { stored: 2, overwritten: blocks("0.0") }
  expect recorder.contents() == blocks("1.0 2.0 2.1")
}

test "a recorder may have no areas" { expect Recorder.open([]).contents().is_empty() }
