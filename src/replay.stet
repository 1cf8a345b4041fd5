// Runs a mission on the C recorder, and enters all that happens in a ledger.
import ./ledger { Ledger }
import ./mission { Block, Contact, Mission, Observation }
import ./planner
import ./recorder { Recorder }

// Both versions record through the C model. They differ only in what they do during a contact.
pub table Version | title: Str {
  legacy          | "old"
  replacement     | "new"
}

// What one version did in one contact. `repeated` counts the blocks that were already delivered.
pub data Playback { sent: List<Burst>, acknowledged: Size, repeated: Size }

// Blocks of one observation that were sent in neighboring slots.
pub data Burst { observation: u32, size: Size }

pub fn Playback.slots_used(self) -> Int { @sent.sum(burst => burst.size) }

// There's a playback for each of the mission's contacts.
pub data Outcome { ledger: Ledger, playbacks: List<Playback> }

pub fn run(mission: Mission, version: Version) -> Outcome {
  var recorder = Recorder.open(mission.areas.map(area => area.size))
  var ledger = Ledger(), playbacks = List<Playback>()
  for event in mission.events {
    match event {
      :observe(observation) => record(edit recorder, edit ledger, observation)
      :contact(contact) => playbacks.push(match version {
        :legacy => old_contact(edit recorder, edit ledger, contact)
        :replacement => new_contact(edit recorder, edit ledger, contact)
      })
    }
  }

  _ = audited_contents(recorder, ledger)
  Outcome { ledger, playbacks }
}

fn audited_contents(recorder: Recorder, ledger: Ledger) -> List<Block> {
  claim if succeeds { ledger.agrees_with(result) }

  contents = recorder.contents()
  ledger.audit(contents)
  contents
}

fn record(edit recorder: Recorder, edit ledger: Ledger, observation: Observation) {
  number = u32(ledger.accounts.size)
  recording = recorder.record(observation.area, number, observation.size, observation.is_protected)
  ledger.enter_observation(observation, recording.stored)
  for block in recording.overwritten { ledger.enter_overwrite(block) }
}

fn old_contact(edit recorder: Recorder, edit ledger: Ledger, contact: Contact) -> Playback {
  _ = audited_contents(recorder, ledger)
  sent = recorder.play_back(contact.capacity)
  (acknowledged, playback) = transmit(edit ledger, contact, sent)
  for block in recorder.acknowledge(acknowledged) { ledger.enter_erasure(block) }
  playback
}

fn new_contact(edit recorder: Recorder, edit ledger: Ledger, contact: Contact) -> Playback {
  sent = planner.blocks_to_send(ledger, audited_contents(recorder, ledger), contact.capacity)
  (_, playback) = transmit(edit ledger, contact, sent)
  for block in erase_delivered(edit recorder, ledger, sent) { ledger.enter_erasure(block) }
  playback
}

// The C model erases whatever it's told to, so this is the only place that tells it.
fn erase_delivered(edit recorder: Recorder, ledger: Ledger, sent: [Block]) -> List<Block> {
  claim before Recorder.erase(_, erased) {
    every block in erased { ledger.is_delivered(block) }
  }

  finished = planner.blocks_to_erase(ledger, sent)
  recorder.erase(finished)
  finished
}

// Returns which of the blocks were acknowledged, and a summary for the report.
fn transmit(edit ledger: Ledger, contact: Contact, sent: [Block]) -> (List<Bool>, Playback) {
  repeated = sent.count(block => ledger.is_delivered(block))
  acknowledged = ledger.enter_contact(contact, sent)
  bursts = sent
    .chunks_by(block => block.observation)
    .map(blocks => Burst { observation: blocks[0].observation, size: blocks.size })

  playback = Playback { sent: bursts, acknowledged: acknowledged.count(flag => flag), repeated }
  (acknowledged, playback)
}
