const open_water = Spectrum { red: 1500, green: 20_000, blue: 50_000 }

// Open water, with other light in the 30 columns around column 80.
fn view_with(middle: Spectrum) -> View {
  View { light: List.filled_by(columns, x => if 65 <= x < 95 { middle } else { open_water }) }
}

fn with_blue(blue: u32) -> View { view_with(Spectrum { ..open_water, blue }) }

test "a patch has to differ by more than a fifth, plus the noise" {
  expect with_blue(39_400).patch_at(80) is none
  expect with_blue(39_399).patch_at(80) == :dark
  expect with_blue(60_600).patch_at(80) is none
  expect with_blue(60_601).patch_at(80) == :bright
}

test "light of the right brightness but the wrong color stands out" {
  expect view_with(Spectrum { red: 6500, green: 20_000, blue: 45_000 }).patch_at(80) == :bright
}

test "where the colors disagree, blue names the patch, and then green" {
  expect view_with(Spectrum { red: 9000, green: 40_000, blue: 0 }).patch_at(80) == :dark
  expect view_with(Spectrum { red: 9000, green: 0, blue: 50_000 }).patch_at(80) == :dark
}

test "only the shadow is a patch, and not the water beside it" {
  view = with_blue(0)
  for x in 0..columns { expect (view.patch_at(x) is not none) == (65 <= x < 95) }
}

test "open water that has a shadow for its background on both sides is a bright patch" {
  view = View {
    light: List.filled_by(columns, x => if x is 40..=49 | 108..=117 {
      Spectrum {}
    } else {
      open_water
    }),
  }

  for x in 0..columns { expect (view.patch_at(x) == :bright) == (74 <= x <= 83) }
}

test "the edge of a wide shadow isn't a patch, and nor is total darkness" (x: Column) {
  edge = View { light: List.filled_by(columns, k => if k < 80 { Spectrum {} } else { open_water }) }
  expect edge.patch_at(x) is none
  expect View { light: List.filled(columns, Spectrum {}) }.patch_at(x) is none
}

fn stare(edit watch: Watch, view: View, fish: Column, ticks: Size) -> List<Finding> {
  var findings = List<Finding>()
  for _ in 0..ticks { findings.push(watch.look(view, 80, fish)) }
  findings
}

test "a shadow gives the fish away after two seconds' worth of ticks" {
  var watch = Watch.new()
  expect stare(edit watch, with_blue(0), 80, 61).find(:spotted) == 59
}

test "a patch with no fish above it only fools the hunter" {
  var watch = Watch.new()
  findings = stare(edit watch, with_blue(0), 101, 60)
  expect findings.last() == :fooled and not findings.has(:spotted)
}

test "a fish that matches the water just in time is safe" {
  var watch = Watch.new()
  _ = stare(edit watch, with_blue(0), 80, 59)
  expect stare(edit watch, with_blue(50_000), 80, 100).all(finding => finding == :nothing)
  expect watch.suspicion == 0
}
