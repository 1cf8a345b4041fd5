// Runs a mission on the C recorder, and enters all that happens in a ledger.
import ./ledger { Ledger }
import ./mission { Block, Contact, Mission, Observation }
import ./recorder { Recorder }

// What one version did in one contact. `repeated` counts the blocks that were already delivered.
pub data Playback { sent: Size, acknowledged: Size, repeated: Size }

// There's a playback for each of the mission's contacts.
pub data Outcome { ledger: Ledger, playbacks: List<Playback> }

pub fn run(mission: Mission) -> Outcome {
  var recorder = Recorder.open(mission.areas.map(area => area.size))
  var ledger = Ledger(), playbacks = List<Playback>()
  for event in mission.events {
    match event {
      :observe(observation) => record(edit recorder, edit ledger, observation)
      :contact(contact) => playbacks.push(old_contact(edit recorder, edit ledger, contact))
    }
  }

  ledger.audit(recorder.contents())
  Outcome { ledger, playbacks }
}

fn record(edit recorder: Recorder, edit ledger: Ledger, observation: Observation) {
  number = u32(ledger.accounts.size)
  recording = recorder.record(observation.area, number, observation.size, observation.is_protected)
  ledger.enter_observation(observation, recording.stored)
  for block in recording.overwritten { ledger.enter_overwrite(block) }
}

fn old_contact(edit recorder: Recorder, edit ledger: Ledger, contact: Contact) -> Playback {
  sent = recorder.play_back(contact.capacity)
  (acknowledged, playback) = transmit(edit ledger, contact, sent)
  for block in recorder.acknowledge(acknowledged) { ledger.enter_erasure(block) }
  playback
}

// Returns which of the blocks were acknowledged, and a summary for the report.
fn transmit(edit ledger: Ledger, contact: Contact, sent: [Block]) -> (List<Bool>, Playback) {
  repeated = sent.count(block => ledger.is_delivered(block))
  acknowledged = ledger.enter_contact(contact, sent)
  playback = Playback { sent: sent.size, acknowledged: acknowledged.count(flag => flag), repeated }
  (acknowledged, playback)
}
