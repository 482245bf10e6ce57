// Loads and saves a user's enrolment, and tries again if another call changed it in between.

part of timecode

// Apart from misses, only a sign-in, unlock, removal or enrolment of the same user causes a
// conflict, so this many in a row suggests a faulty store, which mustn't keep a caller looping.
const max_saves = 10

// Saves what `change` makes of the user's enrolment, which is none if they have no row. After a
// conflict it loads the enrolment again, and calls `change` again. If that fails, nothing is saved.
fn update<E>(user: Str, change: fn(take Enrolment?) -> Enrolment fails E) fails E | StoreError {
  // `misses_seen` starts at the largest count, so that the first load never looks like a rise.
  var saves_left = max_saves, misses_seen: Count = Int.max_value()
  while saves_left > 0 {
    decreases (saves_left, Int.max_value() - misses_seen)
    invariant saves_left >= 0 and were_all_conflicts(max_saves - saves_left)

    (existing, revision) = load(user)
    misses = existing?.lockout.misses else 0

    // A save that was beaten by a miss is given back, or a guesser whose limit is high could keep a
    // right code out without a lock. Their own lock is what ends that.
    if misses <= misses_seen { saves_left -= 1 }
    misses_seen = misses
    match Store.save(user, change(existing), revision) {
      :saved => return
      :conflict => {}
      :failed | :timed_out | :canceled | :malformed | :cut_short(_) => fail StoreError.unavailable
    }
  }

  fail StoreError.contended
}

// Both are none if the user has no row.
fn load(user: Str) -> (Enrolment?, Revision?) fails StoreError {
  match Store.load(user) {
    :found(enrolment, revision) => (enrolment, revision)
    :missing => (none, none)
    :failed | :timed_out | :canceled | :malformed | :cut_short(_) => fail :unavailable
  }
}

// Says that every save so far was a conflict, and that there were `counted` of them, or more if the
// user had misses.
spec fn were_all_conflicts(counted: Int) -> Bool {
  Store.save.calls.size >= counted
    and (Store.save.calls.size == counted
      or any Store.load(_) returned :found(was, _) { was.lockout.misses > 0 })
    and every Store.save(_, _, _) returned answer { answer is :conflict }
}
