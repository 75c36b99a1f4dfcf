// How well the fish has hidden. Times are counted in the world's steps.

// `unseen` is the time since it was last spotted, and `best` is the longest that has ever been.
pub type Score {
  pub readonly unseen: Size = 0,
  pub readonly best: Size = 0,
  pub readonly times_spotted: Size = 0,
}
  claim @best >= @unseen

pub fn Score.new() -> Score { Score {} }

pub fn Score.step(edit self) {
  @unseen += 1
  @best = max(@best, @unseen)
}

pub fn Score.record_sighting(edit self) {
  @unseen = 0
  @times_spotted += 1
}

// The clock is as it was, unless a sighting has started it again.
pub spec fn has_kept_time(before: Score, after: Score) -> Bool {
  after.best == before.best
    and after.unseen == if after.times_spotted == before.times_spotted { before.unseen } else { 0 }
}

test "a sighting starts the clock again, and the best time is kept" {
  var score = Score.new()
  for _ in 0..5 { score.step() }
  score.record_sighting()
  score.step()
  expect score == Score { unseen: 1, best: 5, times_spotted: 1 }
}
