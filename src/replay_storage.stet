// The steps that store and overwrite blocks. They're the same in both versions.
part of replay

fn record(edit recorder: Recorder, edit ledger: Ledger, observation: Observation) {
  claim if succeeds { adds_observation(old ledger, ledger, observation) }
  claim if succeeds { Ledger.enter_observation.calls.size == 1 }
  claim every block: Block {
    ledger.is_delivered(block) == (old ledger).is_delivered(block)
  }

  // The ledger books just what the recorder says that it stored and overwrote.
  claim before Ledger.enter_observation(_, _, stored) {
    last Recorder.record returned recording and stored == recording.stored
  }

  claim before Ledger.enter_overwrite(_, block) {
    last Recorder.record returned recording and recording.overwrote(block)
  }

  claim if succeeds {
    last Recorder.record returned recording and every block: Block {
      if recording.overwrote(block) { not ledger.is_aboard(block) }
    }
  }

  number = u32(ledger.accounts.size)
  recording = recorder.record(observation.area, number, observation.size, observation.is_protected)
  ledger.enter_observation(observation, recording.stored)
  enter_overwrites(edit ledger, recording.overwritten)
}

// Returns how many blocks the area holds afterward.
fn resize_area(edit recorder: Recorder, edit ledger: Ledger, resize: Resize) -> Int {
  claim if succeeds { adds_nothing(old ledger, ledger) }
  claim if succeeds { Recorder.resize.calls.size == 1 }
  claim every block: Block {
    ledger.is_delivered(block) == (old ledger).is_delivered(block)
  }

  // The choice is made from this area's blocks, and the recorder is given just that choice.
  claim before Recorder.area_contents(_, area) { area == resize.area }
  claim before resizing.blocks_to_overwrite(known, held, size) {
    known == old ledger
      and size == resize.size
      and last Recorder.area_contents returned listed
      and blocks_of(listed) == held
  }

  claim before Recorder.resize(_, _, _, dropped) {
    last resizing.blocks_to_overwrite returned chosen and chosen == blocks_of(dropped)
  }

  // The result counts all that the recorder listed, less what it was told to drop.
  claim if succeeds {
    last Recorder.area_contents returned held
      and last Recorder.resize(_, _, _, dropped) returned _
      and result == blocks_of(held).size - blocks_of(dropped).size
  }

  // The chosen blocks leave the recorder, and every other block is left as it was.
  claim if succeeds {
    last resizing.blocks_to_overwrite returned chosen and every block: Block {
      if chosen.has(block) {
        has_left(ledger, block)
      } else {
        ledger.state(block) == (old ledger).state(block)
      }
    }
  }

  // No block outside the area changes, and none at all if what the area holds fits.
  claim if succeeds {
    last Recorder.area_contents returned held and every block: Block {
      if blocks_of(held).size <= resize.size or not blocks_of(held).has(block) {
        ledger.state(block) == (old ledger).state(block)
      }
    }
  }

  // Protected blocks never make a resize stop the run.
  claim never fails Violation.overwrote_protected

  held = unpack(recorder.area_contents(resize.area))
  overwritten = resizing.blocks_to_overwrite(ledger, held, resize.size)
  packed = pack(overwritten)
  recorder.resize(resize.area, resize.size, packed)
  enter_overwrites(edit ledger, packed)
  held.size - overwritten.size
}

// The spans aren't unpacked, since one observation may overwrite billions of its own blocks.
fn enter_overwrites(edit ledger: Ledger, spans: [Span]) {
  claim every block: Block {
    ledger.is_delivered(block) == (old ledger).is_delivered(block)
  }

  // Those blocks leave, and every other is left as it was.
  claim if succeeds {
    every block: Block {
      leaves_if(any span in spans { span.has(block) }, old ledger, ledger, block)
    }
  }

  for at, span in spans {
    invariant every block: Block {
      leaves_if(any done in spans[..at] { done.has(block) }, old ledger, ledger, block)
    }

    spec was = ledger
    for index in Int(span.first)..Int(span.last) + 1 {
      invariant every block: Block {
        leaves_if(span.has(block) and block.index < index, was, ledger, block)
      }

      ledger.enter_overwrite(Block { observation: span.observation, index: u32(index) })
    }
  }
}
