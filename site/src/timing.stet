// The seas' units of time. Things move at every step, and the light only at a tick.

pub const steps_per_second = 60
pub const steps_per_tenth = steps_per_second / 10
pub const steps_per_tick = 2
pub const step_seconds: F32 = 1 / F32(steps_per_second)

// Whether the step that brought a sea's count to `steps` has a tick in it.
pub fn is_tick(steps: Int) -> Bool { steps % steps_per_tick == 0 }

expect step_seconds == 1.0 / 60.0
