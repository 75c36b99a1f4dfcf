// The page: the picture of the sea, with the panels over it.
import browser
import shading { Vec2, vec2 }
import ./best_time
import ./challenge_panels { ChallengeList, Outcome }
import ./display
import ./game
import ./guide { GuidePanel }
import ./panels { LampPanel, SunButton }
import ./pointer
import ./presses
import ./records
import ./saved_times
import ./seas
import ./strip_labels { StripLabels }

// The page saves nothing but the best time and the records.
claim never uses Storage.set except [best_time.keep, records.keep]

view Page() {
  <main
    class="dark"
    class.in-challenge={game.latest?.progress is not none}
    on.mount={presses.watch()}
  >
    <div class="play">
      <Sea/>
      if game.latest is some(report) { <LampPanel report={report}/> }
    </div>
    if game.latest is some(report) { <GuidePanel limits={report.limits}/> }
    if seas.list == :open { <ChallengeList/> }
    if display.has_gpu == false { <p class="alert" role="alert">"This page needs WebGPU."</p> }
  </main>
}

// An attempt fits an upright window, but the guide below it may have been scrolled to.
task scroll_to_attempt {
  run while display.is_upright and game.latest?.progress is not none
  restart on seas.entered

  Window.scroll("html", 0, 0)
}

view Sea() {
  <div class="sea">
    <Picture/>
    if game.latest is some(report) {
      if report.limits.may_move_clouds and not report.is_over() { <SunButton sun={report.sun}/> }
      <StripLabels telltales={report.telltales}/>
      if report.progress is some(progress) and progress.meter.ending() is some(ending) {
        <Outcome
          challenge={progress.challenge}
          ending={ending}
          is_record={saved_times.has_set_record}
        />
      }
    }
  </div>
}

// The ring stands in for the pointer, while the keyboard has the picture.
view Picture() {
  <canvas
    role="application"
    tabindex="0"
    aria-label="A cutaway of the sea. A hatchetfish swims in the fading daylight, above two hunters that look up for its shadow."
    aria-describedby="keys"
    class.over-socket={game.pointed_at is some(:socket(_))}
    class.over-movable={game.pointed_at is some(:fish | :sky)}
    on.mount={display.draw_on(element)}
    on.pointerdown={if event.button == 0 { pointer.press(:pointer(event.id), place_of(event)) }}
    on.pointermove={pointer.point(:pointer(event.id), place_of(event))}
    on.pointerup={pointer.release(:pointer(event.id), :let_go)}
    on.pointercancel={pointer.release(:pointer(event.id), :leave)}
    on.pointerleave={pointer.release(:pointer(event.id), :leave)}
    on.keydown={take_key(event)}
    on.keyup={if event.key == " " { pointer.release(:keys, :let_go) }}
    on.blur={pointer.release(:keys, :leave)}
  ></canvas>
  <div class="ring" style.left="{pointer.aim.x * 100}%" style.top="{pointer.aim.y * 100}%">
    <span id="keys">"Arrows move. Hold Space to press."</span>
  </div>
}

fn place_of(event: PointerEvent) -> Vec2 {
  vec2(F32(event.x / max(event.width, 1.0)), F32(event.y / max(event.height, 1.0)))
}

fn take_key(event: KeyEvent) {
  if event.ctrl or event.alt or event.meta { return }
  match event.key {
    "ArrowLeft" => move_by(vec2(-2, 0))
    "ArrowRight" => move_by(vec2(2, 0))
    "ArrowUp" => move_by(vec2(0, -2))
    "ArrowDown" => move_by(vec2(0, 2))
    " " => if not event.repeat { pointer.press(:keys, pointer.aim) }
    else => return
  }

  event.prevent_default()
}

fn move_by(cells: Vec2) {
  pointer.point(:keys, (pointer.aim + cells / display.shown.size).max(vec2(0, 0)).min(vec2(1, 1)))
}
