import tasks
import timecode { Format, Refusal, Status, Store, Time, app_code, remove, verify }
import ./helpers { ann_format, ann_seed, enrol_ann, expect_status, miss, other_seed }

with timecode

fn expect_not_enrolled(user: Str) {
  saves = Store.save.calls.size
  for code in ["881794", "000000", "12"] { expect verify(user, code) fails :not_enrolled }
  expect timecode.status(user) fails :not_enrolled
  expect timecode.unlock(user) fails :not_enrolled
  expect remove(user) fails :not_enrolled
  expect Store.save.calls.size == saves
}

test "a removed user is refused by every call, and none of them saves anything" {
  enrol_ann()
  remove("Ann")
  expect_not_enrolled("Ann")
}

test "removing someone who was never enrolled stores nothing" {
  enrol_ann()
  expect remove("bob") fails :not_enrolled
  expect Store.enrolment("bob") is none
}

test "a locked user can be removed, and has no misses when they're enrolled with any seed" {
  enrol_ann()
  miss(5)
  remove("Ann")
  expect_not_enrolled("Ann")
  (next_seed, code) = each((other_seed, "957882"), (ann_seed, "881794"))
  enrol_ann(next_seed)
  expect_status(0, 5)
  expect verify("Ann", code) succeeds
}

test "a removed user's skew and used steps don't apply to their next seed" {
  enrol_ann()
  verify("Ann", "107972")
  expect Store.enrolment("Ann")?.skew == 1
  remove("Ann")
  enrol_ann(other_seed)
  expect Store.enrolment("Ann")?.skew == 0
  expect verify("Ann", "530978") fails :wrong
  expect verify("Ann", "957882") succeeds
}

test "a removed user can be enrolled in any format" {
  enrol_ann()
  remove("Ann")
  next = Format { digits: each(6, 8), step_length: each(30s, 60s), hash: each(timecode.Hash.all) }
  timecode.enrol("Ann", ann_seed, next)
  expect verify("Ann", app_code(ann_seed, Time.now(), next)) succeeds
}

test "removing a user and enrolling the same seed doesn't bring a used code back" {
  enrol_ann()
  verify("Ann", "881794")
  remove("Ann")
  if each(false, true) {
    enrol_ann(other_seed)
    verify("Ann", "957882")
    remove("Ann")
  }

  enrol_ann()
  expect verify("Ann", "881794") fails :already_used
  expect verify("Ann", "107972") succeeds
}

test "removing one user leaves another as they were" {
  enrol_ann()
  timecode.enrol("cy", other_seed, ann_format)
  miss(2, user: "cy")
  remove("Ann")
  expect timecode.status("cy") == Status { misses: 2, tries_left: 3, locked_until: none }
  expect verify("cy", "957882") succeeds
}

test "a removal fails unless the store says that it was saved" {
  enrol_ann()
  answer: Store.save = each(:failed, :timed_out, :canceled, :malformed, :cut_short(:saved))
  Store.save.answer_next(answer)
  expect remove("Ann") fails :unavailable
  Store.is_down = true
  expect remove("Ann") fails :unavailable
  Store.is_down = false
  for _ in 0..10 { Store.save.answer_next(:conflict) }
  expect remove("Ann") fails :contended
  expect verify("Ann", "881794") succeeds
}

// Ann's calls that can save over the row that they loaded.
type Call = right_code | wrong_code | unlock | remove

fn outcome_of(call: Call) -> Text {
  {
    match call {
      :right_code => verify("Ann", "881794")
      :wrong_code => verify("Ann", "000000")
      :unlock => timecode.unlock("Ann")
      :remove => remove("Ann")
    }
  } catch problem {
    return "{problem}"
  }

  "done"
}

// Lets a removal of Ann in just ahead of each save.
type OvertakenStore {}

OvertakenStore is Store {
  forward load

  fn save(
    self,
    user: Str,
    take enrolment: timecode.Enrolment,
    expected: timecode.Revision?,
  ) -> Store.save {
    remove("Ann") catch _ { return :failed }
    Store.save(user, enrolment, expected)
  }
}

test "a call that loaded Ann before she was removed is refused, and doesn't bring her back" {
  enrol_ann()
  call = each(Call.all)
  with Store = OvertakenStore {} { expect outcome_of(call) == "{Refusal.not_enrolled}" }
  expect_not_enrolled("Ann")
}

test "of several removals at once, exactly one succeeds" {
  enrol_ann()
  answers = simulate(only: [], () => tasks.map_index(3, _ => outcome_of(:remove)))
  expect answers.count(answer => answer == "done") == 1
  expect answers.count(answer => answer == "{Refusal.not_enrolled}") == 2
}

test "whatever fails, a removal that succeeds isn't undone, and forgets no sign-in" {
  enrol_ann()
  answers = simulate(() => tasks.map(Call.all, call => outcome_of(call)))
  if answers[Int(Call.remove)] == "done" { expect_not_enrolled("Ann") }
  enrol_ann()
  if answers[Int(Call.right_code)] == "done" { expect verify("Ann", "881794") fails :already_used }
}
