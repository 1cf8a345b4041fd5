// Blocks go to and from the C model in spans, so that a contact needn't handle each one on board.
import ./mission { Block }

// Neighboring blocks of one observation, by their indexes.
pub data Span { observation: u32, first: u32, last: u32 } where first <= last

pub fn Span.of_one(block: Block) -> Span {
  Span { observation: block.observation, first: block.index, last: block.index }
}

pub fn Span.size(self) -> Int { Int(@last) - @first + 1 }

pub spec fn Span.has(self, block: Block) -> Bool {
  block.observation == @observation and @first <= block.index <= @last
}

pub spec fn Span.blocks(self) -> [Block] {
  claim result.size == @size()
  claim every at, block in result {
    block.observation == @observation and block.index == @first + at
  }

  claim every block: Block { result.has(block) == @has(block) }
  decreases @last

  earlier = if @first < @last { Span { ..self, last: @last - 1 }.blocks() } else { [] }
  earlier + [Block { observation: @observation, index: @last }]
}

pub spec fn blocks_of(spans: [Span]) -> [Block] {
  claim result.size == spans.sum(span => span.size())
  claim every block: Block {
    result.has(block) == any span in spans { span.has(block) }
  }

  last = spans.last() else return []
  blocks_of(spans[..spans.size - 1]) + last.blocks()
}

pub fn unpack(spans: [Span]) -> List<Block> {
  claim result == blocks_of(spans)

  var blocks = List<Block>()
  for at, span in spans {
    for index in Int(span.first)..Int(span.last) + 1 {
      invariant blocks == blocks_of(spans[..at]) + span.blocks()[..index - span.first]

      blocks.push(Block { observation: span.observation, index: u32(index) })
    }
  }

  blocks
}

pub fn pack(blocks: [Block]) -> List<Span> {
  claim blocks_of(result) == blocks

  var spans = List<Span>()
  for at, block in blocks {
    invariant blocks_of(spans) == blocks[..at]

    if spans.last() is some(span)
        and span.observation == block.observation
        and Int(span.last) + 1 == block.index {
      spans[spans.size - 1] = Span { ..span, last: block.index }
    } else {
      spans.push(Span.of_one(block))
    }
  }

  spans
}

// Returns the spans that have the first `count` blocks, or all of them if there aren't that many.
pub fn front(spans: [Span], count: Size) -> List<Span> {
  claim blocks_of(result) == blocks_of(spans).first_items(count)

  (at, offset) = locate(spans, count) else return spans
  proof splits_at(spans, at + 1)
  var kept = copy spans[..at]
  if offset > 0 {
    kept.push(Span { ..spans[at], last: u32(spans[at].first + offset - 1) })
  }

  kept
}

// Finds which span has the block at this position among them all, and its position in that span.
fn locate(spans: [Span], position: Size) -> (Size, Int)? {
  claim (result is none) == (position >= blocks_of(spans).size)
  claim if result is some((at, offset)) {
    at < spans.size
      and 0 <= offset < spans[at].size()
      and blocks_of(spans[..at]).size + offset == position
  }

  var offset: Int = position
  for at, span in spans {
    invariant offset >= 0 and blocks_of(spans[..at]).size + offset == position

    if offset < span.size() { return (at, offset) }
    offset -= span.size()
  }

  none
}

pub proof fn splits_at(spans: [Span], at: Int) {
  require 0 <= at <= spans.size
  claim blocks_of(spans) == blocks_of(spans[..at]) + blocks_of(spans[at..])
}

pub proof fn reordering_keeps_blocks(spans: [Span], reordered: [Span]) {
  require is_permutation(reordered, spans)
  claim is_permutation(blocks_of(reordered), blocks_of(spans))

  prove every block: Block {
    blocks_of(reordered).count_of(block) == blocks_of(spans).count_of(block)
  } by {
    // Each count is a sum over the spans, and order doesn't change a sum.
    counts_by_span(spans, block)
    counts_by_span(reordered, block)
  }
}

proof fn counts_by_span(spans: [Span], block: Block) {
  claim blocks_of(spans).count_of(block) == spans.sum(span => span.blocks().count_of(block))
}
