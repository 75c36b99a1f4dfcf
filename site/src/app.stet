// The page: the picture of the sea, with the panels over it.
import browser
import ./game
import ./guide { GuidePanel }
import ./panels { LampPanel, StripLabels }

view Page() {
  <main class="dark">
    <div class="sea">
      <Picture/>
      if game.latest is some(report) { <StripLabels telltales={report.telltales}/> }
    </div>
    if game.latest is some(report) {
      <LampPanel report={report}/>
      <GuidePanel/>
    }
    if game.has_gpu == false { <p class="alert" role="alert">"This page needs WebGPU."</p> }
  </main>
}

view Picture() {
  <canvas
    role="img"
    aria-label="A cutaway of the sea. A hatchetfish swims in the fading daylight, above two hunters that look up for its shadow."
    class.over-socket={game.pointed_at is some(:socket(_))}
    class.over-movable={game.pointed_at is some(:fish | :sky)}
    on.mount={game.draw_on(element)}
    on.pointerdown={game.press(event)}
    on.pointermove={game.point(event)}
    on.pointerup={game.release(event, :let_go)}
    on.pointercancel={game.release(event, :leave)}
    on.pointerleave={game.release(event, :leave)}
  ></canvas>
}
