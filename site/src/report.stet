// What the page has to say about the world.
import ./challenge { Challenge }
import ./lamps { Lamps, Setting, Tuning, socket_count }
import ./lattice
import ./limits { Limits }
import ./meter { Meter }
import ./score { Score }
import ./sight { Patch, View }
import ./sky { Sun }
import ./timing { steps_per_second }
import ./visit { Request, Visit }
import ./world { World }

pub table Status | label: Str {
  hidden         | "Hidden"
  showing        | "Showing"
  spotted        | "Spotted!"
}

pub table Advice | text: Str {
  place_lamps    | "Stroke along the belly to put lamps in the empty sockets."
  too_dim        | "The lamps are dimmer than the water above."
  too_bright     | "The lamps are brighter than the water above."
  wrong_color    | "The lamps aren’t the color of the water at this depth."
  uneven_light   | "The lamps match, but the light around the fish is uneven."
  hidden         | "No patch gives it away. Try a cloud over the sun, or some silt."
}

// A run of columns that stand out in the same way. `x` is its middle.
pub data Telltale { patch: Patch, x: F32, columns: Int }

pub data Progress { challenge: Challenge, meter: Meter }

// `wanted` is the tuning that would match the water above the fish. `progress` is none in free
// play, and `setting` until one has been remembered.
pub data Report {
  status: Status,
  advice: Advice,
  lamps: Lamps,
  wanted: Tuning,
  seconds_unseen: Int,
  best_seconds: Size,
  times_spotted: Int,
  telltales: List<Telltale>,
  sun: Sun,
  limits: Limits,
  progress: Progress? = none,
  setting: Setting? = none,
}

// `score` is the one to show, which in an attempt isn't its own sea's. `earlier_best` is the best
// time of earlier visits, in seconds.
fn Report.of(world: World, score: Score, earlier_best: Size = 0) -> Report {
  // The page is given that score, in whole seconds, unless an earlier visit did better.
  claim result.times_spotted == score.times_spotted
  claim result.seconds_unseen == score.unseen / 60
    and result.best_seconds == max(earlier_best, score.best / 60)

  // Its sockets, sliders and switch show the lamps that the fish really has.
  claim result.lamps == world.lamps

  // It says "Spotted!" for two seconds after a sighting, and at no other time.
  spec is_just_spotted = world.score.times_spotted > 0 and world.score.unseen < 120
  claim (result.status == :spotted) == is_just_spotted

  // Otherwise it says "Hidden" just while the tally has the fish hidden.
  claim (result.status == :hidden) == (not is_just_spotted and not world.tally.is_showing)

  // The advice goes by the tally too, even beneath a sighting.
  claim (result.advice == :hidden) == not world.tally.is_showing

  wanted = Tuning.to_hide(world.fish, world.sea)
  is_showing = world.tally.is_showing
  was_just_spotted = world.score.times_spotted > 0 and world.score.unseen < 2 * steps_per_second
  Report {
    status: if was_just_spotted { :spotted } else if is_showing { :showing } else { :hidden },
    advice: if is_showing { advise(world.lamps, wanted) } else { :hidden },
    lamps: world.lamps,
    wanted,
    seconds_unseen: score.unseen / steps_per_second,
    best_seconds: max(earlier_best, score.best / steps_per_second),
    times_spotted: score.times_spotted,
    telltales: telltales(world.view),
    sun: world.sky.sun,
    limits: world.limits,
  }
}

// It's about the sea that's on show, except that the score is always free play's.
pub fn Report.of_visit(visit: Visit, earlier_best: Size) -> Report {
  // No time or sighting in a challenge counts toward the score, or the best time that's saved.
  claim result.times_spotted == visit.free.score.times_spotted
  claim result.seconds_unseen == visit.free.score.unseen / 60
    and result.best_seconds == max(earlier_best, visit.free.score.best / 60)

  // The meter is the attempt's own, and the lamps and the verdict are those of the sea on show.
  claim result.progress
    == visit.attempt.map(attempt => Progress { challenge: attempt.challenge, meter: attempt.meter })
  claim result.lamps == visit.world().lamps and result.limits == visit.world().limits
  claim result.status == Report.of(visit.world(), visit.world().score).status
    and result.setting == visit.setting
  claim (result.advice == :hidden) == not visit.world().tally.is_showing

  Report {
    ..Report.of(visit.world(), visit.free.score, earlier_best),
    progress: visit.attempt.map(attempt => Progress {
      challenge: attempt.challenge,
      meter: attempt.meter,
    }),
    setting: visit.setting,
  }
}

// Shows what a request will do to the sliders and the setting. Without this, a slider would jump
// back while it waited for a frame, or moving one would put the others back as they were.
pub fn Report.preview(edit self, request: Request) {
  claim identical(self, Report {
    ..old self,
    lamps: Lamps { ..old @lamps, tuning: @lamps.tuning },
    setting: @setting,
  })

  match request {
    :order(:tune(tuning)) => @lamps.tuning = tuning
    :remember => @setting = @lamps.setting()
    :recall => if @setting is some(setting) { @lamps.tuning = setting.tuning }
    :order(_) => {}
  }
}

// An attempt has ended, so its sea takes no more orders.
pub fn Report.is_over(self) -> Bool {
  @progress is some(progress) and progress.meter.ending() is not none
}

pub fn Report.can_recall(self) -> Bool {
  @setting is not none and @limits.may_tune and not @is_over()
}

// This is none unless there are fewer lamps than sockets.
pub fn Report.lamps_left(self) -> Int? {
  if @limits.most_lamps < socket_count { @limits.most_lamps - @lamps.count() } else { none }
}

// The likeliest cause of a patch.
fn advise(lamps: Lamps, wanted: Tuning) -> Advice {
  empty_sockets = socket_count - lamps.count()
  tuning = lamps.tuning
  if empty_sockets > 2 { return :place_lamps }
  if tuning.brightness * 100 < wanted.brightness * 95 { return :too_dim }
  if tuning.brightness * 100 > wanted.brightness * 105 { return :too_bright }
  if max((tuning.green - wanted.green).abs(), (tuning.red - wanted.red).abs()) > 5 {
    return :wrong_color
  }

  if empty_sockets > 0 { :place_lamps } else { :uneven_light }
}

// A patch that has fewer columns than this gets no label, though a hunter can still see it.
const narrowest_telltale = 10

fn telltales(view: View) -> List<Telltale> {
  var found = List<Telltale>(), start = 0
  for x in 1..=lattice.columns {
    if x < lattice.columns and view.patch_at(x) == view.patch_at(start) { continue }
    if view.patch_at(start) is some(patch) and x - start >= narrowest_telltale {
      found.push(Telltale { patch, x: F32(start + x) / 2, columns: x - start })
    }

    start = x
  }

  found
}

pub fn clock(seconds: Int) -> Text { "{seconds / 60}:{(seconds % 60).zero_pad(2)}" }

pub fn stopwatch(tenths: Int) -> Text { "{tenths / 10}.{tenths % 10} s" }
