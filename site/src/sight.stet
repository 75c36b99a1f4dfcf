// What an upward-looking eye can make out, and when that gives the fish away.
import ./lattice { Column, columns }
import ./optics { Color, Spectrum }

// The background is this many columns to each side, which is just clear of the fish's shadow.
pub const background_distance = 34

// An eye notices a difference of more than a fifth, plus this many packets that are lost in noise.
const faintest = 600

// An eye has to see a patch for this many ticks before its owner acts on it.
pub const patience = 60

// The fish is overhead if its middle is within this many columns of the eye.
pub const striking_range = 20

// The light that an eye would receive in each column.
pub data View { light: List<Spectrum> } where light.size == columns

pub type Patch = dark | bright

// A patch is darker than the background on both sides, or brighter than both. So the edge of a
// cloud's shadow isn't one, and nor is the open water beside a patch, unless there's a like patch
// on its other side.
pub fn View.patch_in(self, x: Column, color: Color) -> Patch? {
  spec seen = Int(@light[x].of(color))
  spec sides = [Int(@light[max(x - 34, 0)].of(color)), Int(@light[min(x + 34, 175)].of(color))]
  claim (result == :dark) == every side in sides { 5 * (side - seen) > side + 5 * 600 }
  claim (result == :bright) == every side in sides { 5 * (seen - side) > side + 5 * 600 }

  here = Int(@light[x].of(color))
  left = Int(@light[max(x - background_distance, 0)].of(color))
  right = Int(@light[min(x + background_distance, columns - 1)].of(color))
  (dimmer, brighter) = (min(left, right), max(left, right))
  if dimmer - here > dimmer / 5 + faintest { return :dark }
  if here - brighter > brighter / 5 + faintest { return :bright }
  none
}

// A patch in any color. Blue comes first, since most of the light down here is blue.
pub fn View.patch_at(self, x: Column) -> Patch? {
  claim (result is none) == every color: Color { @patch_in(x, color) is none }
  claim any color: Color { @patch_in(x, color) == result }

  @patch_in(x, :blue) else @patch_in(x, :green) else @patch_in(x, :red)
}

// A hunter is `fooled` by a patch that has no fish above it.
pub type Finding = nothing | fooled | spotted

pub type Suspicion = Int where 0 <= it < patience

// One hunter's lookout. Suspicion grows while its eye sees a patch, and fades while it doesn't.
pub type Watch { pub readonly suspicion: Suspicion = 0 }

pub fn Watch.new() -> Watch { Watch {} }

pub fn Watch.look(edit self, view: View, eye: Column, fish: Column) -> Finding {
  spec sees_patch = view.patch_at(eye) is not none
  spec is_sure = sees_patch and old @suspicion == 59

  // The fish is spotted only by an eye that sees a patch, and always by one that goes on seeing it.
  claim (result == :spotted) == (is_sure and (eye - fish).abs() <= 20)
  claim (result == :nothing) == not is_sure
  claim if sees_patch and not is_sure { @suspicion == old @suspicion + 1 }
  claim if is_sure { @suspicion == 0 }
  claim if not sees_patch { @suspicion == max(old @suspicion - 1, 0) }

  // A fish whose light is a good match is never attacked, however suspicious the hunter was.
  claim if is_nearly_even(view) { result == :nothing }

  if view.patch_at(eye) is none {
    @suspicion = max(@suspicion - 1, 0)
    return :nothing
  }

  if @suspicion < patience - 1 {
    @suspicion += 1
    return :nothing
  }

  @suspicion = 0
  if (eye - fish).abs() <= striking_range { :spotted } else { :fooled }
}

// No column gets over a tenth more of any color than another does.
spec fn is_nearly_even(view: View) -> Bool {
  every color: Color {
    every a in view.light {
      every b in view.light { 10 * Int(a.of(color)) <= 11 * Int(b.of(color)) }
    }
  }
}
