// Verifies an authenticator app's time-based codes (RFC 6238). It learns how far each user's clock
// has drifted, never accepts a code twice, and limits wrong guesses. Its part, updates.stet, has
// the one loop by which every call saves.

pub module

part updates

must only panic explicitly

import keys
import ./enrolments
import ./lockouts
import ./seeds

pub type Count = lockouts.Count
pub type Digits = seeds.Digits
pub type Enrolment = enrolments.Enrolment
pub type Format = enrolments.Format
pub type Hash = seeds.Hash
pub type InvalidSeed = seeds.InvalidSeed
pub type KeyUnavailable = seeds.KeyUnavailable
pub type Limit = lockouts.Limit
pub type LockingCount = lockouts.LockingCount
pub type Names = seeds.Names
pub type Refusal = enrolments.Refusal
pub type Skew = enrolments.Skew
pub type Status = lockouts.Status
pub type Step = seeds.Step
pub type StepLength = enrolments.StepLength
pub type StorageError = enrolments.StorageError
pub type Wait = lockouts.Wait

pub const max_skew = enrolments.max_skew

pub port Time {
  now() -> Moment
}

// The store gives each save a revision that it has never used before for that user, even in a row
// that it has since deleted. Otherwise a slow sign-in could save an old seed over a new one.
pub type Revision = Int

pub port Store {
  load(user: Str) within 5s -> found(Enrolment, Revision) | missing | failed

  // In one atomic step, saves the enrolment if the user's revision is still `expected`, where none
  // means that they're missing. Otherwise it changes nothing and returns :conflict. This is what
  // stops two callers from accepting the same code at once, or from sharing one try.
  save(user: Str, take enrolment: Enrolment, expected: Revision?) keeps within 5s
    -> saved | conflict | failed
}

// After :unavailable, the change may or may not have been saved. After :contended, it wasn't.
pub type StoreError = unavailable | contended

StoreError is Shown {
  fn text(self) -> LogLine {
    match self {
      :unavailable => "the store of enrolments failed or didn't answer"
      :contended => "the user's enrolment kept being changed by other calls"
    }
  }
}

// Imports a user's seed, given in base32 as it is to their app, and replaces any that they had. The
// seed can never leave memory, so use `enrol_encrypted` if your store writes to a disk or a
// database.
pub fn enrol(user: Str, seed: Str, format: Format = Format {}) fails InvalidSeed | StoreError
    uses Store {
  claim before Store.save(saved_user, next, expected) {
    saved_user == user and next.format() == format and starts_afresh(user, next, expected)
  }

  claim succeeds == Store.save returned :saved
  claim if fails StoreError(problem) { is_store_at_fault(problem) }

  install(user, seeds.from_base32(seed, format.hash, :refuse_short), format)
}

// Like `enrol`, but the store can call `Enrolment.to_bytes`, which has the seed encrypted with
// `storage_key`. Whoever has both that key and those bytes can decrypt the seed.
pub fn enrol_encrypted(user: Str, seed: Str, storage_key: keys.Key, format: Format = Format {})
    fails InvalidSeed | KeyUnavailable | StoreError uses Store, keys {
  claim before Store.save(saved_user, next, expected) {
    saved_user == user and next.format() == format and starts_afresh(user, next, expected)
  }

  claim succeeds == Store.save returned :saved
  claim if fails StoreError(problem) { is_store_at_fault(problem) }

  imported = seeds.encrypted_from_base32(seed, format.hash, :refuse_short, user, storage_key)
  install(user, imported, format)
}

// Reads what `Enrolment.to_bytes` wrote, given the user and the key that it was enrolled with. A
// store that takes "Ann" and "ann" for one user has to pass `names: :ignore_case`.
pub fn from_bytes(
  encoded: [u8],
  user: Str,
  storage_key: keys.Key,
  names: Names = :exact,
) -> Enrolment fails StorageError | KeyUnavailable uses keys {
  enrolments.from_bytes(encoded, user, storage_key, names)
}

fn install(user: Str, seed: seeds.Seed, format: Format) fails StoreError {
  // Every enrolment comes through here. A shorter seed could be found from a code or two.
  proved require seed.size() >= 10

  claim before Store.save(saved_user, next, expected) {
    saved_user == user and next.is_for(seed, format) and starts_afresh(user, next, expected)
  }

  claim succeeds == Store.save returned :saved
  claim if fails problem { is_store_at_fault(problem) }

  fresh = enrolments.start(copy seed, format)
  update(user, existing => {
    var enrolment = copy fresh
    if existing is some(earlier) { enrolment.take_over_from(earlier) }
    enrolment
  })
}

// Returns if the code is accepted, and fails otherwise. `width` is the number of steps that are
// allowed on each side of the user's learned skew. A code that's refused as :wrong is a miss, and
// `limit` says when misses lock the user.
pub fn verify(user: Str, code: Str, width: Size = 1, limit: Limit = Limit {})
    fails Refusal | StoreError uses Time, Store {
  claim never panics

  // It only saves an acceptance of this code or its miss, and only over the revision that it
  // judged.
  claim before Store.save(saved_user, next, expected) {
    saved_user == user
      and last Time.now returned now
      and last Store.load(user) returned :found(was, revision)
      and expected == revision
      and (enrolments.is_acceptance(was, next, code, now, width)
        or enrolments.is_miss(was, next, code, now, width, limit))
  }

  // Whether a guess was right is only told once it has been saved, and nothing is saved after that.
  claim (succeeds or fails Refusal.wrong) == Store.save returned :saved
  claim before Store.save(_, _, _) { Store.save never returned :saved }
  claim if succeeds {
    last Time.now returned now
      and last Store.load(user) returned :found(was, _)
      and last Store.save(_, next, _) returned :saved
      and enrolments.is_acceptance(was, next, code, now, width)
  }

  claim if fails Refusal.wrong {
    last Time.now returned now
      and last Store.load(user) returned :found(was, _)
      and last Store.save(_, next, _) returned :saved
      and enrolments.is_miss(was, next, code, now, width, limit)
  }

  // Only a lock or the store can keep out a right code that's unused.
  claim if last Time.now returned now and last Store.load(user) returned :found(was, _) {
    if was.must_accept(code, now, width) { succeeds or fails StoreError }
  }

  // Every failure has a true reason, and a user who isn't enrolled gets no other.
  claim (fails Refusal.not_enrolled) == was_found_unenrolled(user)
  claim if fails Refusal(reason) {
    if reason is not :not_enrolled {
      last Time.now returned now
        and last Store.load(user) returned :found(was, _)
        and was.may_refuse(reason, code, now, width)
    }
  }

  claim if fails StoreError(problem) { is_store_at_fault(problem) }

  now = Time.now()
  var verdict: enrolments.Verdict = :missed  // Each try sets it, so the last is the one saved.
  update(user, existing => {
    var enrolment = enrolled(existing)
    verdict = enrolment.check(code, now, width, limit)
    enrolment
  })

  if verdict is :missed { fail Refusal.wrong }
}

// Returns the user's count of misses, the tries that `limit` leaves them, and the end of their lock
// if they're locked now. Its only Refusal is :not_enrolled.
pub fn status(user: Str, limit: Limit = Limit {}) -> Status fails Refusal | StoreError
    uses Time, Store {
  claim never uses Store.save
  claim succeeds == (last Store.load(user) returned :found(was, _) and was.has_seed())
  claim if succeeds {
    last Time.now returned now
      and last Store.load(user) returned :found(was, _)
      and was.lockout.has_status(result, now, limit)
  }

  claim (fails Refusal) == was_found_unenrolled(user)
  claim if fails Refusal(reason) { reason is :not_enrolled }
  claim if fails StoreError(problem) { is_store_at_fault(problem) }

  enrolment = enrolled(load(user).0)
  enrolment.lockout.status(Time.now(), limit)
}

// Clears the user's count of misses and any lock. Its only Refusal is :not_enrolled.
pub fn unlock(user: Str) fails Refusal | StoreError uses Store {
  claim before Store.save(saved_user, next, expected) {
    saved_user == user
      and last Store.load(user) returned :found(was, revision)
      and expected == revision
      and was.has_seed()
      and next.lockout.is_clear()
      and next.differs_only_in_lockout(was)
  }

  claim succeeds == Store.save returned :saved
  claim (fails Refusal) == was_found_unenrolled(user)
  claim if fails Refusal(reason) { reason is :not_enrolled }
  claim if fails StoreError(problem) { is_store_at_fault(problem) }

  update(user, existing => {
    var enrolment = enrolled(existing)
    enrolment.unlock()
    enrolment
  })
}

// Removes the user's authenticator, so that they aren't enrolled. Their row stays in the store,
// with their used steps and no seed. Its only Refusal is :not_enrolled.
pub fn remove(user: Str) fails Refusal | StoreError uses Store {
  claim before Store.save(saved_user, next, expected) {
    saved_user == user
      and last Store.load(user) returned :found(was, revision)
      and expected == revision
      and was.has_seed()
      and next.is_removal_of(was)
  }

  claim succeeds == Store.save returned :saved
  claim (fails Refusal) == was_found_unenrolled(user)
  claim if fails Refusal(reason) { reason is :not_enrolled }
  claim if fails StoreError(problem) { is_store_at_fault(problem) }

  update(user, existing => {
    var enrolment = enrolled(existing)
    enrolment.remove()
    enrolment
  })
}

fn enrolled(take existing: Enrolment?) -> Enrolment fails Refusal {
  enrolment = take existing else fail :not_enrolled
  if enrolment.is_removed() { fail :not_enrolled }
  enrolment
}

spec fn was_found_unenrolled(user: Str) -> Bool {
  last Store.load(user) returned :missing
    or (last Store.load(user) returned :found(was, _) and not was.has_seed())
}

// Says that `next` has no skew, and just the used steps of the revision that it's to replace. It
// has that revision's misses if it has the same codes, and otherwise none.
spec fn starts_afresh(user: Str, next: Enrolment, expected: Revision?) -> Bool {
  next.skew == 0
    and if expected is some(revision) {
      last Store.load(user) returned :found(was, loaded)
        and loaded == revision
        and next.carries_on_from(was)
        and next.has_misses_from(was)
    } else {
      next.has_used_nothing() and next.lockout.is_clear()
    }
}

spec fn is_store_at_fault(problem: StoreError) -> Bool {
  match problem {
    :unavailable => {
      any Store.load(_) returned answer { answer is not :found(_, _) and answer is not :missing }
        or any Store.save(_, _, _) returned answer {
          answer is not :saved and answer is not :conflict
        }
    }
    :contended => {
      Store.save.calls.size >= 10
        and (Store.save.calls.size == 10
          or any Store.load(_) returned :found(was, _) { was.lockout.misses > 0 })
        and every Store.save(_, _, _) returned answer { answer is :conflict }
    }
  }
}
