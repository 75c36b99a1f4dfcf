// The canvas, the GPU that draws on it, and what the latest frame found of them and the window.
import browser
import gpu
import graphics
import ./camera

pub var canvas: HTMLCanvasElement? = none
pub var has_gpu: Bool? = none
pub var is_upright = false

// The panels appear in the first frame that finds a GPU, and then go on working without one.
pub var has_panels = false

// In the page's pixels.
pub var picture_size = (0, 0)

// The part of the world that's in the picture.
pub var shown = camera.frame(2, 88)

pub fn draw_on(element: HTMLCanvasElement) { @canvas = element }

// A browser may take its GPU away, as after a long sleep, and then have none for a while.
task find_gpu {
  loop {
    @has_gpu = await gpu.start()
    if @has_gpu == true {
      await gpu.lost()
      @has_gpu = none
    }

    await sleep(2s)
  }
}

fn size_of(element: HTMLCanvasElement) -> (Int, Int) {
  (element.client_width, element.client_height)
}

pub fn measure(element: HTMLCanvasElement) {
  if @has_gpu == true { @has_panels = true }
  @is_upright = Window.matches_media("(orientation: portrait)")
  @picture_size = size_of(element)
}

// Whether the picture has changed size since it was last measured.
pub fn is_picture_resized() -> Bool { @canvas.map(size_of) != @picture_size }

// Gets the canvas ready to draw on, and returns whether it now shows another part of the world.
pub fn center_on(focus_x: F32, element: HTMLCanvasElement) -> Bool {
  graphics.resize_to_display(element, most_pixels: 2_500_000)
  part = camera.frame(F32(element.width) / F32(max(element.height, 1)), focus_x)
  if part == @shown { return false }
  @shown = part
  true
}
