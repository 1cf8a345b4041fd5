// The older C model of the recorder. recorder.c answers this port by calling legacy/ssr.c, whose
// header describes each operation. Nothing is proved about the C code.
import ./mission { Block, Count }
import ./spans { Span }

pub foreign type Recorder

pub data OutOfMemory {}

// The observation's first `stored` blocks went in, and the rest were refused.
pub data Recording { stored: u32, overwritten: List<Span> }

pub spec fn Recording.overwrote(self, block: Block) -> Bool {
  any span in @overwritten { span.has(block) }
}

// After a call has run out of memory, its recorder is only good for dropping.
//
// A list is copied into the model's process before recorder.c can refuse it. So an operation that
// takes one is `unchecked`, and is called through a function below, which first checks for room.
pub port Recorders {
  check_room(bytes: Int) readonly fails OutOfMemory

  Recorder.open_unchecked(area_sizes: [Count]) -> Recorder fails OutOfMemory

  Recorder.record(
    edit self,
    area: Size,
    observation: u32,
    size: Count,
    is_protected: Bool,
  ) -> Recording fails OutOfMemory

  Recorder.contents(self) readonly -> List<Span> fails OutOfMemory
  Recorder.area_contents(self, area: Size) readonly -> List<Span> fails OutOfMemory
  Recorder.erase_unchecked(edit self, spans: [Span]) fails OutOfMemory
  Recorder.resize_unchecked(edit self, area: Size, size: Count, dropped: [Span]) fails OutOfMemory

  // The old version's decisions. They return the blocks that were sent, and those that were erased.
  Recorder.play_back(edit self, capacity: u32) -> List<Span> fails OutOfMemory
  Recorder.acknowledge_unchecked(edit self, acknowledged: [Bool]) -> List<Span> fails OutOfMemory
}

pub fn Recorder.open(area_sizes: [Count]) -> Recorder {
  claim before Recorder.open_unchecked(passed) { passed == area_sizes }

  check_room_for(area_sizes.size, count_bytes)
  Recorder.open_unchecked(area_sizes)
}

pub fn Recorder.erase(edit self, spans: [Span]) {
  claim before Recorder.erase_unchecked(_, passed) { passed == spans }

  check_room_for(spans.size, span_bytes)
  @erase_unchecked(spans)
}

pub fn Recorder.resize(edit self, area: Size, size: Count, dropped: [Span]) {
  claim if succeeds { Recorder.resize_unchecked.calls.size == 1 }
  claim before Recorder.resize_unchecked(_, passed_area, passed_size, passed) {
    passed_area == area and passed_size == size and passed == dropped
  }

  check_room_for(dropped.size, span_bytes)
  @resize_unchecked(area, size, dropped)
}

pub fn Recorder.acknowledge(edit self, acknowledged: [Bool]) -> List<Span> {
  claim before Recorder.acknowledge_unchecked(_, passed) { passed == acknowledged }

  check_room_for(acknowledged.size, flag_bytes)
  @acknowledge_unchecked(acknowledged)
}

fn check_room_for(items: Size, bytes_each: Size) {
  bytes = items * bytes_each
  if bytes > short_list_bytes { Recorders.check_room(bytes) }
}

// The model's process always keeps room for a list this short.
const short_list_bytes = 16 * 1024

// The sizes in C of the items that are passed.
const count_bytes = 4
const span_bytes = 12
const flag_bytes = 1
