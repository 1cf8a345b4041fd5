// These tests call the real C code.
import ./helpers { blocks, packed, span }
import ./spans { pack, unpack }

test "each area keeps its own blocks, oldest first" {
  var recorder = Recorder.open([2, 3])
  expect recorder.record(1, 0, 2, false) == Recording { stored: 2, overwritten: [] }
  expect recorder.record(0, 1, 2, true) == Recording { stored: 2, overwritten: [] }
  expect recorder.contents() == packed("1.0 1.1 0.0 0.1")
}

test "a full area wraps around onto its oldest blocks" {
  var recorder = Recorder.open([3])
  _ = recorder.record(0, 0, 2, false)
  expect recorder.record(0, 1, 5, false)
    == Recording { stored: 5, overwritten: [span(0, 0, 1), span(1, 0, 1)] }
  expect recorder.contents() == packed("1.2 1.3 1.4")
}

test "recording stops at a protected block" {
  var recorder = Recorder.open([3])
  _ = recorder.record(0, 0, 1, false)
  _ = recorder.record(0, 1, 1, true)
  expect recorder.record(0, 2, 4, each(false, true))
    == Recording { stored: 2, overwritten: [span(0, 0, 0)] }
  expect recorder.contents() == packed("1.0 2.0 2.1")
}

test "a recorder may have no areas" { expect Recorder.open([]).contents().is_empty() }

// Observation 0 is in the second area, and observation 1 is in the first.
fn loaded_recorder() -> Recorder {
  var recorder = Recorder.open([3, 3])
  _ = recorder.record(1, 0, 3, true)
  _ = recorder.record(0, 1, 3, false)
  recorder
}

test "old playback takes the areas in order, up to the capacity" {
  var recorder = loaded_recorder()
  capacity = each(0..8)
  expect unpack(recorder.play_back(u32(capacity)))
    == blocks("1.0 1.1 1.2 0.0 0.1 0.2").first_items(capacity)
}

test "each area is erased up to its first lost acknowledgment, and resent from there" {
  var recorder = loaded_recorder()
  _ = recorder.play_back(5)
  expect recorder.acknowledge([true, false, true, true, true]) == packed("1.0 0.0 0.1")
  expect recorder.play_back(5) == packed("1.1 1.2 0.2")
}

test "the read position follows the write position around the area" {
  var recorder = loaded_recorder()
  _ = recorder.play_back(2)
  _ = recorder.acknowledge([true, true])
  expect recorder.record(0, 2, 3, false) == Recording { stored: 3, overwritten: [span(1, 2, 2)] }
  expect recorder.play_back(3) == packed("2.0 2.1 2.2")
}

test "erasing from the middle of an area that has wrapped makes room" {
  var recorder = loaded_recorder()
  _ = recorder.record(0, 2, 2, false)
  recorder.erase(packed("2.0 0.1"))
  expect recorder.record(0, 3, 1, false) == Recording { stored: 1, overwritten: [] }
  expect recorder.contents() == packed("1.2 2.1 3.0 0.0 0.2")
}

test "what's overwritten leaves out a block that was erased" {
  var recorder = Recorder.open([4])
  _ = recorder.record(0, 0, 4, false)
  recorder.erase(packed("0.2"))
  expect recorder.record(0, 1, 4, false)
    == Recording { stored: 4, overwritten: [span(0, 0, 1), span(0, 3, 3)] }
}

test "a large observation in a small area gets a short answer" {
  var recorder = Recorder.open([4])
  recording = recorder.record(0, 0, 1_000_000, false)
  expect recording.stored == 1_000_000 and recording.overwritten.size == 1
}

// The first area holds 1.2 2.0 2.1, and has wrapped.
fn wrapped_recorder() -> Recorder {
  var recorder = loaded_recorder()
  _ = recorder.record(0, 2, 2, false)
  recorder
}

test "an area is listed by itself" {
  recorder = wrapped_recorder()
  expect recorder.area_contents(0) == packed("1.2 2.0 2.1")
  expect recorder.area_contents(1) == packed("0.0 0.1 0.2")
}

test "a resized area keeps its order, and has just its new room" {
  var recorder = wrapped_recorder()
  room = each(0..4)
  recorder.resize(0, Count(3 + room), [])
  expect recorder.contents() == packed("1.2 2.0 2.1 0.0 0.1 0.2")
  expect recorder.record(0, 3, Count(room + 1), false).overwritten == [span(1, 2, 2)]
}

test "a resize drops the blocks that it's given, and leaves the other areas alone" {
  var recorder = wrapped_recorder()
  recorder.resize(0, 1, packed("1.2 2.1"))
  expect recorder.contents() == packed("2.0 0.0 0.1 0.2")
  expect recorder.record(0, 3, 1, false) == Recording { stored: 1, overwritten: [span(2, 0, 0)] }
  expect recorder.record(1, 4, 1, false) == Recording { stored: 0, overwritten: [] }
}

test "an area that's left over its size refuses blocks until there's room within it" {
  var recorder = loaded_recorder()
  recorder.resize(1, 1, [])
  for block in blocks("0.1 0.0 0.2") {
    expect recorder.record(1, 2, 1, false) == Recording { stored: 0, overwritten: [] }
    recorder.erase(pack([block]))
  }

  expect recorder.record(1, 2, 3, false) == Recording { stored: 3, overwritten: [span(2, 0, 1)] }
  expect recorder.area_contents(1) == packed("2.2")
}

type Call = record(size: u16, is_protected: Bool) | erase(place: u8)

test "a recording's answer is bounded by what was on board" (area_size: u8, calls: List<Call>) {
  var recorder = Recorder.open([Count(u32(area_size) + 1)])
  for number, call in calls {
    aboard = unpack(recorder.contents())
    match call {
      :record(size, is_protected) => {
        recording = recorder.record(0, u32(number), Count(u32(size) + 1), is_protected)
        expect recording.overwritten.size <= aboard.size + 1
      }
      :erase(place) => if not aboard.is_empty() {
        recorder.erase(pack([aboard[place % aboard.size]]))
      }
    }
  }
}

test "erasing any blocks leaves just the others, in order" {
  var recorder = Recorder.open([6, 2])
  _ = recorder.record(0, 0, 3, false)
  _ = recorder.record(1, 1, 2, false)
  _ = recorder.record(0, 2, 5, false)
  var erased = List<Block>(), kept = List<Block>()
  for block in unpack(recorder.contents()) {
    if each(false, true) { erased.push(block) } else { kept.push(block) }
  }

  recorder.erase(pack(erased).reversed())
  expect recorder.contents() == pack(kept)
}

test "a long list isn't passed unless there's room for it" {
  var recorder = Recorder.open([1])
  spans = List.filled_by(2000, number => span(u32(number), 0, 0))
  for _ in 0..4 { Recorders.check_room.answer_next(OutOfMemory {}) }
  expect Recorder.open(List.filled(5000, Count(1))) fails OutOfMemory {}
  expect recorder.erase(spans) fails OutOfMemory {}
  expect recorder.resize(0, 1, spans) fails OutOfMemory {}
  expect recorder.acknowledge(List.filled(20_000, true)) fails OutOfMemory {}
  expect Recorders.check_room.calls.map(call => call.args.bytes) == [20_000, 24_000, 24_000, 20_000]
}
