// The older C model of the recorder. recorder.c answers this port by calling legacy/ssr.c, whose
// header describes each operation. Nothing is proved about the C code.
import ./mission { Block, Count }

pub foreign type Recorder

pub data OutOfMemory {}

// The observation's first `stored` blocks went in, and the rest were refused.
pub data Recording { stored: u32, overwritten: List<Block> }

pub port Recorders {
  Recorder.open(area_sizes: [Count]) -> Recorder fails OutOfMemory

  Recorder.record(
    edit self,
    area: Size,
    observation: u32,
    size: Count,
    is_protected: Bool,
  ) -> Recording

  Recorder.contents(self) readonly -> List<Block>
  Recorder.erase(edit self, blocks: [Block])

  // The old version's decisions. They return the blocks that were sent, and those that were erased.
  Recorder.play_back(edit self, capacity: u32) -> List<Block>
  Recorder.acknowledge(edit self, acknowledged: [Bool]) -> List<Block>
}
