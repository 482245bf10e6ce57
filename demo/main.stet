// Enrols users and checks their codes, keeping each enrolment in a file under ./enrolments.
//
//     demo enrol USER      (reads the seed from standard input)
//     demo verify USER CODE
//     demo status USER
//     demo unlock USER
//     demo remove USER
//
// The seeds are encrypted with the key in the environment variable STORAGE_KEY.

import io
import keys { Keys }
import timecode { Enrolment, Revision, Store, Time }

type SystemTime {}

SystemTime is Time {
  fn now(self) -> Moment { Clock.now() }
}

// Each file has the revision in its first eight bytes, and then the enrolment.
type FileStore { folder: Path, storage_key: keys.Key }

type DamagedFile {}

DamagedFile is Shown {
  fn text(self) -> LogLine { "the file has no valid revision" }
}

FileStore is Store {
  fn load(self, user: Str) -> Store.load {
    {
      (revision, encoded) = @read(user) else return :missing
      :found(timecode.from_bytes(encoded, user, @storage_key), revision)
    } catch problem {
      Log.line("can't load {user}: {problem}")
      :failed
    }
  }

  fn save(self, user: Str, take enrolment: Enrolment, expected: Revision?) -> Store.save {
    {
      // The lock makes the comparison and the write one step, even between processes.
      _lock = io.lock("{@folder}/")
      if @read(user)?.0 != expected { return :conflict }

      // It's random, because a count would start again if the file were deleted.
      revision = u64(Random.below(Int.max_value()))
      io.save_private("{@folder}/{user}", concat([revision.be_bytes(), enrolment.to_bytes()]))
      :saved
    } catch problem {
      Log.line("can't save {user}: {problem}")
      :failed
    }
  }
}

fn FileStore.read(self, user: Str) -> (Revision, List<u8>)? {
  contents = io.read("{@folder}/{user}") catch io.Error { reason: :missing, .. } { return none }
  header = contents.be64(0) else fail DamagedFile {}
  (Int.of(header) else fail DamagedFile {}, copy contents[8..])
}

fn main() -> u8 {
  storage_key = Keys.get("STORAGE_KEY") else return io.report(2, "STORAGE_KEY isn't set")
  io.make_private_folders("enrolments")
  with Time = SystemTime {}, Store = FileStore { folder: "enrolments", storage_key } {
    run_command(storage_key) catch timecode.Refusal(reason) { io.report(1, "refused: {reason}") }
  }
}

fn run_command(storage_key: keys.Key) -> u8 {
  match Env.args() {
    ["enrol", user] => {
      timecode.enrol_encrypted(user, io.read_stdin().utf8_lossy().trim(), storage_key)
      Console.print("enrolled")
    }
    ["verify", user, code] => {
      timecode.verify(user, code)
      Console.print("accepted")
    }
    ["status", user] => {
      status = timecode.status(user)
      lock = if status.locked_until is some(end) { "locked until {end}" } else { "not locked" }
      Console.print("misses: {status.misses}, tries left: {status.tries_left}, {lock}")
    }
    ["unlock", user] => {
      timecode.unlock(user)
      Console.print("unlocked")
    }
    ["remove", user] => {
      timecode.remove(user)
      Console.print("removed")
    }
    else =>
      return io.report(2, "usage: demo enrol|status|unlock|remove USER, or demo verify USER CODE")
  }

  0
}
