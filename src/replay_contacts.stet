// A contact in each version: audit the C model, choose and send the blocks, and erase.
part of replay

fn old_contact(edit recorder: Recorder, edit ledger: Ledger, contact: Contact) -> Playback {
  claim if succeeds { is_playback_of(result, contact) }
  claim if succeeds { adds_acknowledged(old ledger, ledger) }
  claim if succeeds { adds_contact(old ledger, ledger) }
  claim if succeeds { entered_one_contact(ledger.contacts) }

  // The C model is audited and given the whole capacity. The ledger is given what it sends, and
  // it's told of just the acknowledgments that the ledger entered.
  claim before Recorder.play_back(_, capacity) {
    capacity == contact.capacity
      and last Recorder.contents returned contents
      and (old ledger).agrees_with(blocks_of(contents))
  }

  claim before Ledger.enter_contact(_, _, sent) {
    last Recorder.play_back returned played and blocks_of(played) == sent
  }

  claim before Recorder.acknowledge(_, flags) {
    last Ledger.enter_contact returned entered and entered == flags
  }

  _ = audited_contents(recorder, ledger)
  sent = unpack(recorder.play_back(contact.capacity))
  (acknowledged, playback) = transmit(edit ledger, contact, sent)
  for block in unpack(recorder.acknowledge(acknowledged)) { ledger.enter_erasure(block) }
  playback
}

fn new_contact(edit recorder: Recorder, edit ledger: Ledger, contact: Contact) -> Playback {
  claim if succeeds { is_playback_of(result, contact) and result.repeated == 0 }
  claim if succeeds { adds_acknowledged(old ledger, ledger) }
  claim if succeeds { adds_contact(old ledger, ledger) }
  claim if succeeds { entered_one_contact(ledger.contacts) }

  // The planner is given audited contents and the whole capacity, and the ledger is given its
  // choice.
  claim before planner.blocks_to_send(known, contents, capacity) {
    known == old ledger
      and capacity == contact.capacity
      and last Recorder.contents returned listed
      and listed == contents
      and known.agrees_with(blocks_of(contents))
  }

  claim before Ledger.enter_contact(_, _, sent) {
    last planner.blocks_to_send returned chosen and chosen == sent
  }

  // Every block that's acknowledged is erased at once.
  claim if succeeds {
    every block: Block {
      if ledger.state(block) == State.acknowledged {
        (old ledger).state(block) == State.acknowledged
      }
    }
  }

  sent = planner.blocks_to_send(ledger, audited_contents(recorder, ledger), contact.capacity)
  (_, playback) = transmit(edit ledger, contact, sent)
  erased = erase_delivered(edit recorder, ledger, sent)
  for at, block in erased {
    invariant every other: Block {
      if ledger.state(other) == State.acknowledged {
        (old ledger).state(other) == State.acknowledged or erased[at..].has(other)
      }
    }

    ledger.enter_erasure(block)
  }

  playback
}

// The C model erases whatever it's told to, so this is the only place that tells it.
fn erase_delivered(edit recorder: Recorder, ledger: Ledger, sent: [Block]) -> List<Block> {
  claim before Recorder.erase(_, erased) {
    every block in blocks_of(erased) { ledger.is_delivered(block) }
  }

  finished = planner.blocks_to_erase(ledger, sent)
  recorder.erase(pack(finished))
  finished
}

// Returns which of the blocks were acknowledged, and a summary for the report.
fn transmit(edit ledger: Ledger, contact: Contact, sent: [Block]) -> (List<Bool>, Playback) {
  claim if succeeds { is_playback_of(result.1, contact) }
  claim if succeeds {
    result.1.repeated == sent.count(block => (old ledger).is_delivered(block))
  }

  repeated = sent.count(block => ledger.is_delivered(block))
  acknowledged = ledger.enter_contact(contact, sent)
  bursts = sent
    .chunks_by(block => block.observation)
    .map(blocks => Burst { observation: blocks[0].observation, size: blocks.size })

  playback = Playback { sent: bursts, acknowledged: acknowledged.count(flag => flag), repeated }
  prove playback.sent.sum(burst => burst.size) == sent.size
  (acknowledged, playback)
}
