// Fakes for callers' tests. A test that says `with timecode` gets a new FakeTime and FakeStore.

import sim

with Time = replaceable(FakeTime {}), Store = replaceable(FakeStore {})

// A clock that stands still until it's moved. It starts at 09:00 UTC on 2027-03-01, which is the
// beginning of a 30-second step.
pub shared type FakeTime { pub moment: Moment = Moment.from_seconds(1_803_891_600) }

pub fn FakeTime.advance(edit self, by: Duration) { @moment += by }

pub FakeTime is Time {
  fn now(self) -> Moment { @moment }
}

// A store in memory. It fails while `is_down` is set, and now and then inside `simulate`.
pub shared type FakeStore {
  pub is_down: Bool = false,
  rows: Map<Text, (Enrolment, Revision)> = Map(),
  latest_revision: Revision = 0,
}

// Returns the user's enrolment, so that a test can look at its `skew` and `last_step`. A removed
// user still has one, as they do in a real store.
pub fn FakeStore.enrolment(self, user: Str) -> Enrolment? { copy @rows.get(user)?.0 }

pub FakeStore is Store {
  fn load(self, user: Str) -> Store.load {
    if @is_down or sim.should_fail("load") { return :failed }
    (enrolment, revision) = @rows.get(user) else return :missing
    :found(copy enrolment, revision)
  }

  fn save(edit self, user: Str, take enrolment: Enrolment, expected: Revision?) -> Store.save {
    if @is_down or sim.should_fail("save") { return :failed }
    if @rows.get(user)?.1 != expected { return :conflict }
    @latest_revision += 1
    @rows[user] = (enrolment, @latest_revision)
    :saved
  }
}

// Returns the code that an app with this seed shows when its own clock says `time`.
pub fn app_code(seed: Str, time: Moment, format: Format = Format {}) -> Text fails InvalidSeed {
  require time >= Moment.epoch()

  step = (time - Moment.epoch()) / format.step_length
  seeds.from_base32(seed, format.hash, :allow_short).code(step, format.digits).utf8_lossy()
}
