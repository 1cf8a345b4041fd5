// Runs a mission on the C recorder, and enters all that happens in a ledger.
//
// `run` opens the recorder, takes one step for each event, and ends with an audit. The steps are
// `record` and `resize_area` in replay_storage.stet, and `old_contact` and `new_contact` in
// replay_contacts.stet. The other two parts serve only the claims.
part replay_storage, replay_contacts, replay_spec, replay_proof

import ./ledger {
  Account, Ledger, State, Violation, dates_arrivals, is_acknowledged, keeps_accounts,
}
import ./mission { Block, Contact, Event, Mission, Observation, Resize }
import ./planner
import ./recorder { Recorder }
import ./resizing
import ./spans { Span, blocks_of, pack, unpack }
import ./timing

// Both versions record through the C model. They differ only in what they do during a contact.
pub table Version | title: Str {
  legacy          | "old"
  replacement     | "new"
}

// What one version did in one contact. `repeated` counts the blocks that were already delivered.
pub data Playback { sent: List<Burst>, acknowledged: Size, repeated: Size }

// Blocks of one observation that were sent in neighboring slots.
pub data Burst { observation: u32, size: Size }

pub fn Playback.slots_used(self) -> Int { @sent.sum(burst => burst.size) }

// There's a playback for each of the mission's contacts. For each of its resizes, `holdings` says
// how many blocks the area held just afterward.
pub data Outcome { ledger: Ledger, playbacks: List<Playback>, holdings: List<Int> }

pub fn run(mission: Mission, version: Version) -> Outcome {
  proved require mission.has_its_areas()

  // There's an account for each observation, in order, with its size and protection.
  claim if succeeds {
    are_accounts_of(result.ledger.accounts, mission.observations())
  }

  // There's a playback for each contact, in order, which keeps to that contact's capacity and
  // losses.
  claim if succeeds { are_playbacks_of(result.playbacks, mission.contacts()) }

  // There's a holding for each resize, in order, which is what carrying it out left in its area.
  claim if succeeds {
    result.holdings.size == mission.resizes().size and are_holdings(result.holdings)
  }

  claim before resize_area(_, _, resize) { mission.resizes().get(resize_area.calls.size) == resize }

  // The new version never sends a block that has been delivered.
  claim if succeeds and version == :replacement {
    every playback in result.playbacks { playback.repeated == 0 }
  }

  // Each of the mission's events is carried out in its turn, whichever the version.
  claim before Ledger.enter_observation(_, observation, _) {
    mission.events.get(events_entered()) == Event.observe(observation)
  }

  claim before Ledger.enter_contact(_, contact, _) {
    mission.events.get(events_entered()) == Event.contact(contact)
  }

  claim before Recorder.resize(_, area, size, _) {
    mission.events.get(events_entered()) is some(:resize(resize))
      and area == resize.area
      and size == resize.size
      and area < mission.areas.size
  }

  claim if succeeds { events_entered() == mission.events.size }

  // A block is delivered just if one of those contacts carried it in a slot that was acknowledged.
  claim if succeeds {
    every block: Block { result.ledger.is_delivered(block) == was_acknowledged(block) }
  }

  // Contacts are numbered in the mission's order, and a deadline counts from its own line.
  claim before Ledger.enter_contact(known, _, _) {
    known.contacts == Ledger.enter_contact.calls.size
  }

  claim if succeeds { has_deadlines_of(result.ledger, mission.events) }

  // An observation is on time just if all its blocks were acknowledged by the end of its due
  // contact.
  claim if succeeds {
    every number, account in result.ledger.accounts {
      timing.is_on_time(account)
        == (account.due is some(due) and every block: Block {
          if block.observation == number and block.index < account.blocks.size {
            was_acknowledged_by(block, due)
          }
        })
    }
  }

  // The recorder has the mission's areas, and is given each observation in its turn.
  claim before Recorder.open(sizes) { sizes == mission.areas.map(area => area.size) }
  claim before Recorder.record(_, area, number, size, is_protected) {
    number == Ledger.enter_observation.calls.size
      and mission.events.get(events_entered()) is some(:observe(observation))
      and area == observation.area
      and area < mission.areas.size
      and size == observation.size
      and is_protected == observation.is_protected
  }

  claim before Recorder.area_contents(_, area) { area < mission.areas.size }

  // Each version makes its own decisions, and only `erase_delivered` names blocks to erase.
  claim if version == :legacy { new_contact never called } else { old_contact never called }
  claim never uses Recorder.erase except [erase_delivered]

  // No list goes to the C model except through the function that checks for room.
  claim never uses Recorder.open_unchecked except [Recorder.open]
  claim never uses Recorder.erase_unchecked except [Recorder.erase]
  claim never uses Recorder.resize_unchecked except [Recorder.resize]
  claim never uses Recorder.acknowledge_unchecked except [Recorder.acknowledge]

  // The run ends with an audit.
  claim if succeeds {
    last Recorder.contents returned contents and result.ledger.agrees_with(blocks_of(contents))
  }

  var recorder = Recorder.open(mission.areas.map(area => area.size))
  var ledger = Ledger(), playbacks = List<Playback>(), holdings = List<Int>()
  spec var history: [Ledger] = [ledger]
  for at, event in mission.events {
    invariant events_entered() == at
    invariant holdings.size == mission.events[..at].count(earlier => earlier is :resize(_))
    invariant are_holdings(holdings)
    invariant ledger.contacts == Ledger.enter_contact.calls.size

    // The lemmas after each step carry these on to the next.
    invariant has_accounts_of(ledger, mission.events[..at])
      and has_deadlines_of(ledger, mission.events[..at])
    invariant is_history_of(history, ledger) and follows_the_contacts(history, ledger)

    spec was = ledger
    match event {
      :observe(observation) => record(edit recorder, edit ledger, observation)
      :contact(contact) => playbacks.push(match version {
        :legacy => old_contact(edit recorder, edit ledger, contact)
        :replacement => new_contact(edit recorder, edit ledger, contact)
      })
      :resize(resize) => holdings.push(resize_area(edit recorder, edit ledger, resize))
    }

    proof accounts_go_on(mission.events, at, was, ledger)
    proof deadlines_go_on(mission.events, at, was, ledger)
    proof history_goes_on(history, was, ledger, event)
    spec history = if event is :contact(_) { history + [ledger] } else { history }
  }

  proof accounts_follow_observations(mission, ledger)
  proof on_time_by_history(history, ledger)
  _ = audited_contents(recorder, ledger)
  Outcome { ledger, playbacks, holdings }
}

fn audited_contents(recorder: Recorder, ledger: Ledger) -> List<Span> {
  claim if succeeds { last Recorder.contents returned listed and listed == result }
  claim if succeeds { ledger.agrees_with(blocks_of(result)) }

  contents = recorder.contents()
  ledger.audit(contents)
  contents
}
