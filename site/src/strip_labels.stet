// The words on the strip. Their widths depend on the device's fonts, so they're measured.
import browser
import ./camera
import ./display
import ./labels { Label }
import ./lattice
import ./report { Telltale }
import ./sight { Patch }

// In pixels, between one label and the next.
const gap = 2

var row_width: Size = 0
var label_widths = Map<Patch, Size>()

fn width_of(element: HTMLElement) -> Size {
  element.get_bounding_client_rect().width.ceil().to_int() else panic("a width is a number")
}

fn measure_row(row: HTMLElement) { ResizeObserver(_ => @row_width = width_of(row)).observe(row) }

fn measure_label(ruler: HTMLElement, patch: Patch) {
  ResizeObserver(_ => @label_widths[patch] = width_of(ruler) + gap).observe(ruler)
}

fn words_for(patch: Patch) -> Text { "{patch.name} patch" }

fn in_pixels(cells: F32) -> F32 { cells * F32(display.picture_size.1) / camera.height }

// A patch that's wholly out of the picture has no label.
fn centered_label(telltale: Telltale) -> Label? {
  (seen_from, reach) = (display.shown.top_left.x, F32(telltale.columns) / 2)
  seen_to = min(seen_from + display.shown.size.x, F32(lattice.columns))
  if telltale.x + reach <= seen_from or telltale.x - reach >= seen_to { return none }

  // The row ends where the picture does, though it may start after the caption.
  middle_to_end = in_pixels(seen_to - telltale.x)
  width = try @label_widths.get(telltale.patch)
  left_to_end = try (middle_to_end + F32(width) / 2).round().to_int()
  Label { telltale, left: @row_width - left_to_end, width }
}

pub view StripLabels(telltales: List<Telltale>) {
  <div
    class="strip"
    style.margin-inline="{camera.margin(display.shown) / display.shown.size.x * 100}%"
  >
    <span class="caption">"Seen from below"</span>
    <div class="labels" on.mount={measure_row(element)}>
      for k, label in labels.lay_out(telltales.filter_map(centered_label), @row_width) key k {
        <span class="telltale" style.left="{F64(label.left) + F64(label.width) / 2.0}px">
          {words_for(label.telltale.patch)}
        </span>
      }
    </div>
    // These are unseen, and spell out the capitals, since a test's tab lays text out without them.
    for patch in Patch.all {
      <span
        class="ruler"
        data-words={words_for(patch).upper_ascii()}
        on.mount={measure_label(element, patch)}
      ></span>
    }
  </div>
}
