// A store that keeps each user's bytes, as a database would.

import timecode { Enrolment, Revision, Store }
import ./helpers { storage_key }

// A store that ignores case may read a row under the caller's spelling, or under its own.
pub type Spelling = exact | callers | lower_case

pub data ByteStore {
  size_limit: Int? = none,
  spelling: Spelling = :exact,
  rows: Map<Text, (List<u8>, Revision)> = Map(),
  latest_revision: Revision = 0,
}

pub fn ByteStore.row_name(self, user: Str) -> Text {
  if @spelling is :exact { user } else { user.lower_ascii() }
}

pub fn ByteStore.row(self, user: Str) -> List<u8> {
  copy (@rows.get(@row_name(user)) else panic("the user has a row")).0
}

pub fn ByteStore.put(edit self, user: Str, take row: List<u8>) {
  @latest_revision += 1
  @rows[@row_name(user)] = (row, @latest_revision)
}

pub ByteStore is Store {
  fn load(self, user: Str) -> Store.load {
    (row, revision) = @rows.get(@row_name(user)) else return :missing
    name: Text = if @spelling is :lower_case { @row_name(user) } else { user }
    names: timecode.Names = if @spelling is :exact { :exact } else { :ignore_case }
    enrolment = timecode.from_bytes(row, name, storage_key(), names) catch _ { return :failed }
    :found(enrolment, revision)
  }

  fn save(edit self, user: Str, take enrolment: Enrolment, expected: Revision?) -> Store.save {
    if @rows.get(@row_name(user))?.1 != expected { return :conflict }
    row = enrolment.to_bytes() catch _ { return :failed }
    if @size_limit is some(limit) and row.size > limit { return :failed }
    @put(user, row)
    :saved
  }
}
