import tasks
import timecode { Format, Refusal, Status, Store, Time, app_code, remove, verify }

with timecode

// When each test begins, this seed's code is 881794, and its next two are 107972 and 530978.
const seed = "GEZDGNBVGY3TQOJQGEZDGNBVGY3TQOJQ"
const other_seed = "JBSWY3DPEHPK3PXP"  // Its code is 957882.
const format = Format { hash: :sha1 }
const no_misses = Status { misses: 0, tries_left: 5, locked_until: none }

fn enrol_ann() { timecode.enrol("ann", seed, format) }

fn miss(user: Str, times: Int) {
  for _ in 0..times { expect verify(user, "000000") fails :wrong }
}

fn expect_not_enrolled(user: Str) {
  saves = Store.save.calls.size
  for code in ["881794", "000000", "12"] { expect verify(user, code) fails :not_enrolled }
  expect timecode.status(user) fails :not_enrolled
  expect timecode.unlock(user) fails :not_enrolled
  expect remove(user) fails :not_enrolled
  expect Store.save.calls.size == saves
}

test "a removed user is refused by every call, and none of them saves anything" {
  enrol_ann()
  remove("ann")
  expect_not_enrolled("ann")
}

test "removing someone who was never enrolled stores nothing" {
  enrol_ann()
  expect remove("bob") fails :not_enrolled
  expect Store.enrolment("bob") is none
}

test "a locked user can be removed, and has no misses when they're enrolled with any seed" {
  enrol_ann()
  miss("ann", 5)
  remove("ann")
  expect_not_enrolled("ann")
  (next_seed, code) = each((other_seed, "957882"), (seed, "881794"))
  timecode.enrol("ann", next_seed, format)
  expect timecode.status("ann") == no_misses
  expect verify("ann", code) succeeds
}

test "a removed user's skew and used steps don't apply to their next seed" {
  enrol_ann()
  verify("ann", "107972")
  expect Store.enrolment("ann")?.skew == 1
  remove("ann")
  timecode.enrol("ann", other_seed, format)
  expect Store.enrolment("ann")?.skew == 0
  expect verify("ann", "530978") fails :wrong
  expect verify("ann", "957882") succeeds
}

test "a removed user can be enrolled in any format" {
  enrol_ann()
  remove("ann")
  next = Format { digits: each(6, 8), step_length: each(30s, 60s), hash: each(timecode.Hash.all) }
  timecode.enrol("ann", seed, next)
  expect verify("ann", app_code(seed, Time.now(), next)) succeeds
}

test "removing a user and enrolling the same seed doesn't bring a used code back" {
  enrol_ann()
  verify("ann", "881794")
  remove("ann")
  if each(false, true) {
    timecode.enrol("ann", other_seed, format)
    verify("ann", "957882")
    remove("ann")
  }

  enrol_ann()
  expect verify("ann", "881794") fails :already_used
  expect verify("ann", "107972") succeeds
}

test "removing one user leaves another as they were" {
  enrol_ann()
  timecode.enrol("cy", other_seed, format)
  miss("cy", 2)
  remove("ann")
  expect timecode.status("cy") == Status { misses: 2, tries_left: 3, locked_until: none }
  expect verify("cy", "957882") succeeds
}

test "a removal fails unless the store says that it was saved" {
  enrol_ann()
  answer: Store.save = each(:failed, :timed_out, :canceled, :malformed, :cut_short(:saved))
  Store.save.answer_next(answer)
  expect remove("ann") fails :unavailable
  Store.is_down = true
  expect remove("ann") fails :unavailable
  Store.is_down = false
  for _ in 0..10 { Store.save.answer_next(:conflict) }
  expect remove("ann") fails :contended
  expect verify("ann", "881794") succeeds
}

// Ann's calls that can save over the row that they loaded.
type Call = right_code | wrong_code | unlock | remove

fn answer_to(call: Call) -> Text {
  {
    match call {
      :right_code => verify("ann", "881794")
      :wrong_code => verify("ann", "000000")
      :unlock => timecode.unlock("ann")
      :remove => remove("ann")
    }
  } catch problem {
    return "{problem}"
  }

  "done"
}

// Lets a removal of Ann in just ahead of each save.
type OvertakenStore {}

OvertakenStore is Store {
  forward load

  fn save(
    self,
    user: Str,
    take enrolment: timecode.Enrolment,
    expected: timecode.Revision?,
  ) -> Store.save {
    remove("ann") catch _ { return :failed }
    Store.save(user, enrolment, expected)
  }
}

test "a call that loaded Ann before she was removed is refused, and doesn't bring her back" {
  enrol_ann()
  call = each(Call.all)
  with Store = OvertakenStore {} { expect answer_to(call) == "{Refusal.not_enrolled}" }
  expect_not_enrolled("ann")
}

test "of several removals at once, exactly one succeeds" {
  enrol_ann()
  answers = simulate(only: [], () => tasks.map_index(3, _ => answer_to(:remove)))
  expect answers.count(answer => answer == "done") == 1
  expect answers.count(answer => answer == "{Refusal.not_enrolled}") == 2
}

test "whatever fails, a removal that succeeds isn't undone, and forgets no sign-in" {
  enrol_ann()
  answers = simulate(() => tasks.map(Call.all, call => answer_to(call)))
  if answers[Int(Call.remove)] == "done" { expect_not_enrolled("ann") }
  enrol_ann()
  if answers[Int(Call.right_code)] == "done" { expect verify("ann", "881794") fails :already_used }
}
