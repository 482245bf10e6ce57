// Calls whose save meets a conflict, and which try again.

import keys { Keys }
import timecode { Enrolment, Refusal, Revision, Store, Time, verify }
import ./byte_store { ByteStore }
import ./helpers { at, enrol_ann_encrypted, expect_status, fake_keys, miss, other_seed }

with Keys, keys.KeyChecks = fake_keys(), Time = timecode.FakeTime {}, Store = ByteStore {}

fn report_conflicts(count: Int) {
  for _ in 0..count { Store.save.answer_next(:conflict) }
}

test "every call that saves gets past nine conflicts" {
  enrol_ann_encrypted()
  report_conflicts(9)
  expect timecode.unlock("Ann") succeeds
  report_conflicts(9)
  expect timecode.remove("Ann") succeeds
  report_conflicts(9)
  expect enrol_ann_encrypted() succeeds
  report_conflicts(9)
  miss()
  expect_status(1, 4)
}

// What happens between a call's first load and its save.
type Interruption = slow_conflict | enrolment | removal

type InterruptedStore { interruption: Interruption? }

InterruptedStore is Store {
  forward load

  fn save(edit self, user: Str, take enrolment: Enrolment, expected: Revision?) -> Store.save {
    match @interruption.take() {
      some(:slow_conflict) => {
        Time.moment = at("09:00:40")
        return :conflict
      }
      some(:enrolment) => enrol_ann_encrypted(other_seed) catch _ { return :failed }
      some(:removal) => timecode.remove("Ann") catch _ { return :failed }
      none => {}
    }

    Store.save(user, enrolment, expected)
  }
}

test "a check that tries again judges the code by the time when it began" {
  enrol_ann_encrypted()
  with Store = InterruptedStore { interruption: :slow_conflict } {
    expect verify("Ann", "363154") succeeds
  }

  expect Time.now() == at("09:00:40")
}

test "a check that tries again starts its lock from the time when it began" {
  enrol_ann_encrypted()
  miss(4)
  with Store = InterruptedStore { interruption: :slow_conflict } { miss() }
  expect Time.now() == at("09:00:40")
  expect verify("Ann", "107972") fails Refusal.locked(at("09:01:00"))
}

test "a removal that's overtaken by an enrolment removes the new seed" {
  enrol_ann_encrypted()
  with Store = InterruptedStore { interruption: :enrolment } {
    expect timecode.remove("Ann") succeeds
  }

  expect verify("Ann", "957882") fails :not_enrolled
}

test "an enrolment that's overtaken by a removal enrols the user again" {
  enrol_ann_encrypted()
  with Store = InterruptedStore { interruption: :removal } {
    expect enrol_ann_encrypted(other_seed) succeeds
  }

  expect verify("Ann", "957882") succeeds
}
