// The words and controls for choosing a challenge, and for following an attempt at one.
import icons { Icon }
import widgets/dialog
import ./challenge { Challenge, aim, hint }
import ./game
import ./meter { Ending }
import ./report { Progress, clock, stopwatch }
import ./saved_times
import ./seas

pub view SeaButtons(current: Challenge?) {
  // The button that was pressed goes, so the focus needs somewhere to be.
  fn return_to_free_play() {
    seas.choose(:free_play)
    Window.focus("challenges")
  }

  <nav class="seas" aria-label="Seas">
    if current is some(challenge) {
      <button on.click={seas.choose(:challenge(challenge))}>"Try again"</button>
    }
    <button id="challenges" aria-haspopup="dialog" on.click={game.open_list()}>"Challenges"</button>
    if current is not none {
      <button on.click={return_to_free_play()}>"Free play"</button>
    }
  </nav>
}

pub view ChallengeList() {
  <dialog.Dialog class="challenges" aria-labelledby="list-title" on.close={seas.close_list()}>
    <h2 id="list-title">"Challenges"</h2>
    <p class="muted">"Stay hidden to fill the meter within 90 seconds. A sighting empties it."</p>
    <ul>
      for challenge in Challenge.all {
        <li>
          <button
            class="plain"
            aria-label={challenge.title}
            aria-describedby="aim-{challenge.name} record-{challenge.name}"
            on.click={seas.choose(:challenge(challenge))}
          >
            <strong>{challenge.title}</strong>
            <span class="record" id="record-{challenge.name}">
              if saved_times.listed.get(challenge) is some(some(tenths)) {
                "Record " <b>{stopwatch(tenths)}</b>
              } else {
                "No record"
              }
            </span>
            <span class="aim" id="aim-{challenge.name}">{aim(challenge)}</span>
          </button>
        </li>
      }
    </ul>
    <button class="ghost icon close" aria-label="Close" on.click={seas.close_list()}>
      <Icon name={icons.x}/>
    </button>
  </dialog.Dialog>
}

pub view ProgressLine(progress: Progress, lamps_left: Int?) {
  <dl class="score attempt">
    <div class="filling">
      <dt>{progress.challenge.title}</dt>
      <dd>
        <progress aria-label="Meter" max={meter.full} value={progress.meter.level}></progress>
      </dd>
    </div>
    if lamps_left is some(count) { <div><dt>"Lamps left"</dt><dd>"{count}"</dd></div> }
    <div><dt>"Time left"</dt><dd>{clock(progress.meter.seconds_left())}</dd></div>
  </dl>
}

// It takes the focus from the controls that have stopped working, and "Try again" is next. That
// button can't have it yet, since Space may still be held down.
pub view Outcome(challenge: Challenge, ending: Ending, is_record: Bool) {
  <div
    class="outcome"
    role="status"
    tabindex="-1"
    autofocus
    on.keydown.space={event.prevent_default()}
  >
    match ending {
      :won(tenths) => {
        <h2 class="won">"Won in {stopwatch(tenths)}"</h2>
        if is_record { <p>"A new record!"</p> }
      }
      :lost => {
        <h2>"Out of time"</h2>
        <p>{hint(challenge)}</p>
      }
    }
  </div>
}
