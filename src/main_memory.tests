// What happens when the C model says that it was refused memory. test/memory.sh tries real caps.
import ./main { expect_stopped }
import ./recorder { OutOfMemory, Recorders }
import ./replay { Version }

// The old version has so many acknowledgments to pass here that it first checks for room.
const mission = "area a 30000\nobserve x a 30000\nresize a 20000\ncontact north 20000"

// Each call to the C model, and the versions that make it on that mission.
table Call      | by_old: Bool | by_new: Bool {
  check_room    | true         | false
  open          | true         | true
  record        | true         | true
  contents      | true         | true
  area_contents | true         | true
  resize        | true         | true
  play_back     | true         | false
  acknowledge   | true         | false
  erase         | false        | true
}

fn refuse_next(call: Call) {
  match call {
    :check_room => Recorders.check_room.answer_next(OutOfMemory {})
    :open => Recorders.open_unchecked.answer_next(OutOfMemory {})
    :record => Recorders.record.answer_next(OutOfMemory {})
    :contents => Recorders.contents.answer_next(OutOfMemory {})
    :area_contents => Recorders.area_contents.answer_next(OutOfMemory {})
    :resize => Recorders.resize_unchecked.answer_next(OutOfMemory {})
    :play_back => Recorders.play_back.answer_next(OutOfMemory {})
    :acknowledge => Recorders.acknowledge_unchecked.answer_next(OutOfMemory {})
    :erase => Recorders.erase_unchecked.answer_next(OutOfMemory {})
  }
}

test "any call that's refused memory stops the run, and names the version" {
  call = each(Call.all)
  version = each(Version.all)
  if not (if version == :legacy { call.by_old } else { call.by_new }) { return }

  refuse_next(call)
  message = "the {version.title} version was stopped: there isn't enough memory for the areas"
  expect_stopped(mission, version, message)
}
