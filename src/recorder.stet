// The older C model of the recorder. recorder.c answers this port by calling legacy/ssr.c, whose
// header describes each operation. Nothing is proved about the C code.
import ./mission { Block, Count }

pub foreign type Recorder

pub data OutOfMemory {}

// Neighboring blocks of one observation, by their indexes.
pub data Span { observation: u32, first: u32, last: u32 } where first <= last

pub spec fn Span.has(self, block: Block) -> Bool {
  block.observation == @observation and @first <= block.index <= @last
}

// The observation's first `stored` blocks went in, and the rest were refused. What they overwrote
// comes in spans, since an observation that's larger than its area overwrites most of itself.
pub data Recording { stored: u32, overwritten: List<Span> }

pub spec fn Recording.overwrote(self, block: Block) -> Bool {
  any span in @overwritten { span.has(block) }
}

pub port Recorders {
  Recorder.open(area_sizes: [Count]) -> Recorder fails OutOfMemory

  Recorder.record(
    edit self,
    area: Size,
    observation: u32,
    size: Count,
    is_protected: Bool,
  ) -> Recording fails OutOfMemory

  Recorder.contents(self) readonly -> List<Block>
  Recorder.area_contents(self, area: Size) readonly -> List<Block>
  Recorder.erase(edit self, blocks: [Block])
  Recorder.resize(edit self, area: Size, size: Count, overwritten: [Block]) fails OutOfMemory

  // The old version's decisions. They return the blocks that were sent, and those that were erased.
  Recorder.play_back(edit self, capacity: u32) -> List<Block>
  Recorder.acknowledge(edit self, acknowledged: [Bool]) -> List<Block>
}
