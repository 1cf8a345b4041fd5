// The older C model of the recorder. recorder.c answers this port by calling legacy/ssr.c, whose
// header describes each operation. Nothing is proved about the C code.
import ./mission { Block, Count }
import ./spans { Span }

pub foreign type Recorder

pub data OutOfMemory {}

// The observation's first `stored` blocks went in, and the rest were refused.
pub data Recording { stored: u32, overwritten: List<Span> }

pub spec fn Recording.overwrote(self, block: Block) -> Bool {
  any span in @overwritten { span.has(block) }
}

// A list is copied into the model's process before recorder.c can refuse it, so call this before
// you pass one. That process always keeps room for a short one.
pub fn check_room_for(items: Size, bytes_each: Size) {
  bytes = items * bytes_each
  if bytes > short_list_bytes { Recorders.check_room(bytes) }
}

const short_list_bytes = 16 * 1024

// The sizes in C of the items that are passed.
pub const count_bytes = 4
pub const span_bytes = 12
pub const flag_bytes = 1

// After a call has run out of memory, its recorder is only good for dropping.
pub port Recorders {
  check_room(bytes: Int) readonly fails OutOfMemory

  Recorder.open(area_sizes: [Count]) -> Recorder fails OutOfMemory

  Recorder.record(
    edit self,
    area: Size,
    observation: u32,
    size: Count,
    is_protected: Bool,
  ) -> Recording fails OutOfMemory

  Recorder.contents(self) readonly -> List<Span> fails OutOfMemory
  Recorder.area_contents(self, area: Size) readonly -> List<Span> fails OutOfMemory
  Recorder.erase(edit self, spans: [Span]) fails OutOfMemory
  Recorder.resize(edit self, area: Size, size: Count, overwritten: [Span]) fails OutOfMemory

  // The old version's decisions. They return the blocks that were sent, and those that were erased.
  Recorder.play_back(edit self, capacity: u32) -> List<Span> fails OutOfMemory
  Recorder.acknowledge(edit self, acknowledged: [Bool]) -> List<Span> fails OutOfMemory
}
