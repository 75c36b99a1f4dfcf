// The best time, in whole seconds, as the browser keeps it from one visit to the next.

const key = "best-seconds"

// Text that isn't a time counts as none at all.
fn seconds_in(text: Str?) -> Size { Size.of(text?.to_int() else 0) else 0 }

pub fn load() -> Size { seconds_in(Storage.get(:local, key)) }

// Another tab may have saved a longer time, so this looks first. If the browser refuses to save,
// there's nothing that the player could do about it.
pub fn keep(seconds: Size) {
  // A shorter time never replaces a longer one.
  claim before Storage.set(area, name, text) {
    last Storage.get(area, name) returned saved and seconds_in(text) > seconds_in(saved)
  }

  // It saves just this time, and does so unless it has found one that's at least as long.
  claim before Storage.set(area, name, text) {
    area == :local and name == key and seconds_in(text) == seconds
  }

  claim Storage.set called or any load() returned saved { saved >= seconds }

  if seconds > load() { _ = Storage.set(:local, key, "{seconds}") }
}

pub proof fn reads_back(seconds: Size) {
  claim seconds_in("{seconds}") == seconds and seconds_in(none) == 0
}

test "a saved time is a whole number of seconds, and anything else is 0:00" {
  expect seconds_in("754") == 754
  for text in ["", "nonsense", "-5", "1.5", "1e9", "null", "99999999999999999999"] {
    expect seconds_in(text) == 0
  }
}
