import ./mission { Block }
import ./spans { Span, pack }

// Reads a list such as "0.0 0.1 2.0", where each word is an observation's number and a block's.
pub fn blocks(labels: Str) -> List<Block> {
  labels.words().map(label => {
    numbers = label.split('.').map(digits => u32(digits.to_int() else panic("not a number")))
    Block { observation: numbers[0], index: numbers[1] }
  })
}

pub fn span(observation: u32, first: u32, last: u32) -> Span { Span { observation, first, last } }

pub fn packed(labels: Str) -> List<Span> { pack(blocks(labels)) }
