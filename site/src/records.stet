// Each challenge's fastest win, in tenths of a second, as the browser keeps it between visits.
import ./challenge { Challenge }
import ./meter { Meter }

// A meter takes at least 15 seconds to fill, and has 90. A record below that could never be beaten.
type Tenths = Int where 150 <= it <= 900

// Each has a key of its own, so saving one can't undo another tab's save of another.
fn key(challenge: Challenge) -> Text { "record-{challenge.name}" }

// Text that isn't a winning time counts as no record.
fn tenths_in(text: Str?) -> Int? { Tenths.of(try text?.to_int()) }

fn load(challenge: Challenge) -> Int? { tenths_in(Storage.get(:local, key(challenge))) }

fn beats(tenths: Int, record: Int?) -> Bool {
  record is none or (record is some(other) and tenths < other)
}

// Another tab may have saved a faster win, so this looks first. If the browser refuses to save,
// there's nothing that the player could do about it.
pub fn keep(challenge: Challenge, meter: Meter) {
  // A record comes only from a full meter, and reads back as its time.
  claim before Storage.set(area, name, text) {
    meter.level == 450
      and area == :local
      and name == key(challenge)
      and tenths_in(text) == meter.steps / 6
  }

  // A slower win never replaces a faster one, and nor does a tie.
  claim before Storage.set(area, name, _) {
    last Storage.get(area, name) returned saved
      and if tenths_in(saved) is some(record) { meter.steps / 6 < record }
  }

  // A win is saved, unless one that's at least as fast has been found.
  claim meter.level < 450 or Storage.set called or any load(loaded) returned saved {
    loaded == challenge and saved is some(record) and record <= meter.steps / 6
  }

  if meter.winning_time() is some(tenths) and beats(tenths, load(challenge)) {
    _ = Storage.set(:local, key(challenge), "{tenths}")
  }
}

// This visit's fastest wins, which count even if they couldn't be saved.
pub type Records { wins: Map<Challenge, Meter> = Map() }
  claim every _, meter in @wins { meter.level == 450 }

pub fn Records.new() -> Records { Records {} }

fn Records.own(self, challenge: Challenge) -> Int? { @wins.get(challenge)?.winning_time() }

pub fn Records.of(self, challenge: Challenge) -> Int? {
  saved = load(challenge)
  if @own(challenge) is some(tenths) and beats(tenths, saved) { tenths } else { saved }
}

// Takes the meter of an attempt that has ended, and says whether that's a new record.
pub fn Records.note(edit self, challenge: Challenge, meter: Meter) -> Bool {
  claim if meter.level < 450 {
    not result and identical(self, old self) and keep never called
  }

  // Within a visit too, a slower win never replaces a faster one, or is called a record.
  claim every other, win in old @wins { @wins.has(other) and @wins[other].steps <= win.steps }
  claim if result and old @wins.get(challenge) is some(win) { meter.steps / 6 < win.steps / 6 }

  tenths = meter.winning_time() else return false
  is_record = beats(tenths, @of(challenge))
  if beats(tenths, @own(challenge)) { @wins[challenge] = meter }
  keep(challenge, @wins[challenge])
  is_record
}

pub proof fn keys_differ(one: Challenge, other: Challenge) {
  claim if one != other { key(one) != key(other) }
  claim key(one) != "best-seconds"
}
