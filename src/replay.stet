// Runs a mission on the C recorder, and enters all that happens in a ledger.
part replay_spec, replay_proof

import ./ledger {
  Account, Ledger, State, Violation, dates_arrivals, is_acknowledged, keeps_accounts,
}
import ./mission { Block, Contact, Event, Mission, Observation, Resize }
import ./planner
import ./recorder { Recorder }
import ./resizing
import ./spans { Span, blocks_of, pack, unpack }
import ./timing

// Both versions record through the C model. They differ only in what they do during a contact.
pub table Version | title: Str {
  legacy          | "old"
  replacement     | "new"
}

// What one version did in one contact. `repeated` counts the blocks that were already delivered.
pub data Playback { sent: List<Burst>, acknowledged: Size, repeated: Size }

// Blocks of one observation that were sent in neighboring slots.
pub data Burst { observation: u32, size: Size }

pub fn Playback.slots_used(self) -> Int { @sent.sum(burst => burst.size) }

// There's a playback for each of the mission's contacts. For each of its resizes, `holdings` says
// how many blocks the area held just afterward.
pub data Outcome { ledger: Ledger, playbacks: List<Playback>, holdings: List<Int> }

pub fn run(mission: Mission, version: Version) -> Outcome {
  proved require mission.has_its_areas()

  // There's an account for each observation, in order, with its size and protection.
  claim if succeeds {
    are_accounts_of(result.ledger.accounts, mission.observations())
  }

  // There's a playback for each contact, in order, which keeps to that contact's capacity and
  // losses.
  claim if succeeds { are_playbacks_of(result.playbacks, mission.contacts()) }

  // There's a holding for each resize, in order, which is what carrying it out left in its area.
  claim if succeeds {
    result.holdings.size == mission.resizes().size and are_holdings(result.holdings)
  }

  claim before resize_area(_, _, resize) { mission.resizes().get(resize_area.calls.size) == resize }

  // The new version never sends a block that has been delivered.
  claim if succeeds and version == :replacement {
    every playback in result.playbacks { playback.repeated == 0 }
  }

  // Each of the mission's events is carried out in its turn, whichever the version.
  claim before Ledger.enter_observation(_, observation, _) {
    mission.events.get(events_entered()) == Event.observe(observation)
  }

  claim before Ledger.enter_contact(_, contact, _) {
    mission.events.get(events_entered()) == Event.contact(contact)
  }

  claim before Recorder.resize(_, area, size, _) {
    mission.events.get(events_entered()) is some(:resize(resize))
      and area == resize.area
      and size == resize.size
      and area < mission.areas.size
  }

  claim if succeeds { events_entered() == mission.events.size }

  // A block is delivered just if one of those contacts carried it in a slot that was acknowledged.
  claim if succeeds {
    every block: Block { result.ledger.is_delivered(block) == was_acknowledged(block) }
  }

  // Contacts are numbered in the mission's order, and a deadline counts from its own line.
  claim before Ledger.enter_contact(known, _, _) {
    known.contacts == Ledger.enter_contact.calls.size
  }

  claim if succeeds { has_deadlines_of(result.ledger, mission.events) }

  // An observation is on time just if all its blocks were acknowledged by the end of its due
  // contact.
  claim if succeeds {
    every number, account in result.ledger.accounts {
      timing.is_on_time(account)
        == (account.due is some(due) and every block: Block {
          if block.observation == number and block.index < account.blocks.size {
            was_acknowledged_by(block, due)
          }
        })
    }
  }

  // The recorder has the mission's areas, and is given each observation in its turn.
  claim before Recorder.open(sizes) { sizes == mission.areas.map(area => area.size) }
  claim before Recorder.record(_, area, number, size, is_protected) {
    number == Ledger.enter_observation.calls.size
      and mission.events.get(events_entered()) is some(:observe(observation))
      and area == observation.area
      and area < mission.areas.size
      and size == observation.size
      and is_protected == observation.is_protected
  }

  claim before Recorder.area_contents(_, area) { area < mission.areas.size }

  // Each version makes its own decisions, and only `erase_delivered` names blocks to erase.
  claim if version == :legacy { new_contact never called } else { old_contact never called }
  claim never uses Recorder.erase except [erase_delivered]

  // No list goes to the C model except through the function that checks for room.
  claim never uses Recorder.open_unchecked except [Recorder.open]
  claim never uses Recorder.erase_unchecked except [Recorder.erase]
  claim never uses Recorder.resize_unchecked except [Recorder.resize]
  claim never uses Recorder.acknowledge_unchecked except [Recorder.acknowledge]

  // The run ends with an audit.
  claim if succeeds {
    last Recorder.contents returned contents and result.ledger.agrees_with(blocks_of(contents))
  }

  var recorder = Recorder.open(mission.areas.map(area => area.size))
  var ledger = Ledger(), playbacks = List<Playback>(), holdings = List<Int>()
  spec var history: [Ledger] = [ledger]
  for at, event in mission.events {
    invariant events_entered() == at
    invariant holdings.size == mission.events[..at].count(earlier => earlier is :resize(_))
    invariant are_holdings(holdings)
    invariant ledger.contacts == Ledger.enter_contact.calls.size

    // `deadlines_go_on` carries this from each event to the next.
    invariant has_deadlines_of(ledger, mission.events[..at])
    invariant is_history_of(history, ledger) and history.size == ledger.contacts + 1
    invariant every number: Size {
      every block: Block {
        was_acknowledged_by(block, number)
          == history[min(number, history.size - 1)].is_delivered(block)
      }
    }

    invariant every block: Block {
      ledger.is_delivered(block) == history[history.size - 1].is_delivered(block)
    }

    spec was = ledger
    match event {
      :observe(observation) => record(edit recorder, edit ledger, observation)
      :contact(contact) => playbacks.push(match version {
        :legacy => old_contact(edit recorder, edit ledger, contact)
        :replacement => new_contact(edit recorder, edit ledger, contact)
      })
      :resize(resize) => holdings.push(resize_area(edit recorder, edit ledger, resize))
    }

    proof deadlines_go_on(mission.events, at, was, ledger)
    proof history_goes_on(history, was, ledger, event)
    spec history = if event is :contact(_) { history + [ledger] } else { history }
  }

  proof on_time_by_history(history, ledger)
  _ = audited_contents(recorder, ledger)
  Outcome { ledger, playbacks, holdings }
}

fn audited_contents(recorder: Recorder, ledger: Ledger) -> List<Span> {
  claim if succeeds { last Recorder.contents returned listed and listed == result }
  claim if succeeds { ledger.agrees_with(blocks_of(result)) }

  contents = recorder.contents()
  ledger.audit(contents)
  contents
}

fn record(edit recorder: Recorder, edit ledger: Ledger, observation: Observation) {
  claim if succeeds { adds_observation(old ledger, ledger, observation) }
  claim if succeeds { Ledger.enter_observation.calls.size == 1 }
  claim every block: Block {
    ledger.is_delivered(block) == (old ledger).is_delivered(block)
  }

  // The ledger books just what the recorder says that it stored and overwrote.
  claim before Ledger.enter_observation(_, _, stored) {
    last Recorder.record returned recording and stored == recording.stored
  }

  claim before Ledger.enter_overwrite(_, block) {
    last Recorder.record returned recording and recording.overwrote(block)
  }

  claim if succeeds {
    last Recorder.record returned recording and every block: Block {
      if recording.overwrote(block) { not ledger.is_aboard(block) }
    }
  }

  number = u32(ledger.accounts.size)
  recording = recorder.record(observation.area, number, observation.size, observation.is_protected)
  ledger.enter_observation(observation, recording.stored)
  enter_overwrites(edit ledger, recording.overwritten)
}

// Returns how many blocks the area holds afterward.
fn resize_area(edit recorder: Recorder, edit ledger: Ledger, resize: Resize) -> Int {
  claim if succeeds { adds_nothing(old ledger, ledger) }
  claim if succeeds { Recorder.resize.calls.size == 1 }
  claim every block: Block {
    ledger.is_delivered(block) == (old ledger).is_delivered(block)
  }

  // The choice is made from this area's blocks, and the recorder is given just that choice.
  claim before Recorder.area_contents(_, area) { area == resize.area }
  claim before resizing.blocks_to_overwrite(known, held, size) {
    known == old ledger
      and size == resize.size
      and last Recorder.area_contents returned listed
      and blocks_of(listed) == held
  }

  claim before Recorder.resize(_, _, _, dropped) {
    last resizing.blocks_to_overwrite returned chosen and chosen == blocks_of(dropped)
  }

  // The result counts all that the recorder listed, less what it was told to drop.
  claim if succeeds {
    last Recorder.area_contents returned held
      and last Recorder.resize(_, _, _, dropped) returned _
      and result == blocks_of(held).size - blocks_of(dropped).size
  }

  // The chosen blocks leave the recorder, and every other block is left as it was.
  claim if succeeds {
    last resizing.blocks_to_overwrite returned chosen and every block: Block {
      if chosen.has(block) {
        has_left(ledger, block)
      } else {
        ledger.state(block) == (old ledger).state(block)
      }
    }
  }

  // No block outside the area changes, and none at all if what the area holds fits.
  claim if succeeds {
    last Recorder.area_contents returned held and every block: Block {
      if blocks_of(held).size <= resize.size or not blocks_of(held).has(block) {
        ledger.state(block) == (old ledger).state(block)
      }
    }
  }

  // Protected blocks never make a resize stop the run.
  claim never fails Violation.overwrote_protected

  held = unpack(recorder.area_contents(resize.area))
  overwritten = resizing.blocks_to_overwrite(ledger, held, resize.size)
  packed = pack(overwritten)
  recorder.resize(resize.area, resize.size, packed)
  enter_overwrites(edit ledger, packed)
  held.size - overwritten.size
}

// The spans aren't unpacked, since one observation may overwrite billions of its own blocks.
fn enter_overwrites(edit ledger: Ledger, spans: [Span]) {
  claim every block: Block {
    ledger.is_delivered(block) == (old ledger).is_delivered(block)
  }

  // Those blocks leave, and every other is left as it was.
  claim if succeeds {
    every block: Block {
      leaves_if(any span in spans { span.has(block) }, old ledger, ledger, block)
    }
  }

  for at, span in spans {
    invariant every block: Block {
      leaves_if(any done in spans[..at] { done.has(block) }, old ledger, ledger, block)
    }

    spec was = ledger
    for index in Int(span.first)..Int(span.last) + 1 {
      invariant every block: Block {
        leaves_if(span.has(block) and block.index < index, was, ledger, block)
      }

      ledger.enter_overwrite(Block { observation: span.observation, index: u32(index) })
    }
  }
}

fn old_contact(edit recorder: Recorder, edit ledger: Ledger, contact: Contact) -> Playback {
  claim if succeeds { is_playback_of(result, contact) }
  claim if succeeds { adds_acknowledged(old ledger, ledger) }
  claim if succeeds { adds_contact(old ledger, ledger) }
  claim if succeeds { entered_one_contact(ledger.contacts) }

  // The C model is audited and given the whole capacity. The ledger is given what it sends, and
  // it's told of just the acknowledgments that the ledger entered.
  claim before Recorder.play_back(_, capacity) {
    capacity == contact.capacity
      and last Recorder.contents returned contents
      and (old ledger).agrees_with(blocks_of(contents))
  }

  claim before Ledger.enter_contact(_, _, sent) {
    last Recorder.play_back returned played and blocks_of(played) == sent
  }

  claim before Recorder.acknowledge(_, flags) {
    last Ledger.enter_contact returned entered and entered == flags
  }

  _ = audited_contents(recorder, ledger)
  sent = unpack(recorder.play_back(contact.capacity))
  (acknowledged, playback) = transmit(edit ledger, contact, sent)
  for block in unpack(recorder.acknowledge(acknowledged)) { ledger.enter_erasure(block) }
  playback
}

fn new_contact(edit recorder: Recorder, edit ledger: Ledger, contact: Contact) -> Playback {
  claim if succeeds { is_playback_of(result, contact) and result.repeated == 0 }
  claim if succeeds { adds_acknowledged(old ledger, ledger) }
  claim if succeeds { adds_contact(old ledger, ledger) }
  claim if succeeds { entered_one_contact(ledger.contacts) }

  // The planner is given audited contents and the whole capacity, and the ledger is given its
  // choice.
  claim before planner.blocks_to_send(known, contents, capacity) {
    known == old ledger
      and capacity == contact.capacity
      and last Recorder.contents returned listed
      and listed == contents
      and known.agrees_with(blocks_of(contents))
  }

  claim before Ledger.enter_contact(_, _, sent) {
    last planner.blocks_to_send returned chosen and chosen == sent
  }

  // Every block that's acknowledged is erased at once.
  claim if succeeds {
    every block: Block {
      if ledger.state(block) == State.acknowledged {
        (old ledger).state(block) == State.acknowledged
      }
    }
  }

  sent = planner.blocks_to_send(ledger, audited_contents(recorder, ledger), contact.capacity)
  (_, playback) = transmit(edit ledger, contact, sent)
  erased = erase_delivered(edit recorder, ledger, sent)
  for at, block in erased {
    invariant every other: Block {
      if ledger.state(other) == State.acknowledged {
        (old ledger).state(other) == State.acknowledged or erased[at..].has(other)
      }
    }

    ledger.enter_erasure(block)
  }

  playback
}

// The C model erases whatever it's told to, so this is the only place that tells it.
fn erase_delivered(edit recorder: Recorder, ledger: Ledger, sent: [Block]) -> List<Block> {
  claim before Recorder.erase(_, erased) {
    every block in blocks_of(erased) { ledger.is_delivered(block) }
  }

  finished = planner.blocks_to_erase(ledger, sent)
  recorder.erase(pack(finished))
  finished
}

// Returns which of the blocks were acknowledged, and a summary for the report.
fn transmit(edit ledger: Ledger, contact: Contact, sent: [Block]) -> (List<Bool>, Playback) {
  claim if succeeds { is_playback_of(result.1, contact) }
  claim if succeeds {
    result.1.repeated == sent.count(block => (old ledger).is_delivered(block))
  }

  repeated = sent.count(block => ledger.is_delivered(block))
  acknowledged = ledger.enter_contact(contact, sent)
  bursts = sent
    .chunks_by(block => block.observation)
    .map(blocks => Burst { observation: blocks[0].observation, size: blocks.size })

  playback = Playback { sent: bursts, acknowledged: acknowledged.count(flag => flag), repeated }
  prove playback.sent.sum(burst => burst.size) == sent.size
  (acknowledged, playback)
}
