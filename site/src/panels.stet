// The words and controls that go with the picture.
import icons { Icon }
import ./camera
import ./challenge { aim }
import ./challenge_panels { ProgressLine, SeaButtons }
import ./display
import ./game
import ./lamps { Lamps, Percent, Tuning, socket_count }
import ./optics { Color }
import ./presses
import ./report { Report, clock }
import ./requests
import ./seas
import ./sky { Sun }

pub view LampPanel(report: Report) {
  <section class="panel lamps" aria-label="Lamps">
    <header>
      <h1>"Hiding in the Light"</h1>
      <p class="verdict verdict-{report.status.name}" role="status">{report.status.label}</p>
    </header>
    <SeaButtons current={report.progress?.challenge}/>
    <p class="advice">
      if report.progress is some(progress) {
        {aim(progress.challenge)}
      } else {
        {report.advice.text}
      }
    </p>
    // These are made anew for each sea, so that a control that's being held can't reach the next.
    // They're also made anew to put back a slider whose slide was turned away.
    <fieldset
      class="controls"
      key={(seas.entered, presses.slides_turned_away)}
      disabled={report.is_over()}
    >
      if report.limits.may_place {
        <Sockets belly={report.lamps} has_run_out={report.lamps_left() == 0}/>
      }
      <Sliders
        tuning={report.lamps.tuning}
        wanted={report.wanted}
        is_stuck={not report.limits.may_tune}
      />
      if report.limits.has_instinct() {
        <label>
          <input
            type="checkbox"
            role="switch"
            checked={report.lamps.keeper == :instinct}
            on.change={requests.order(:trust_instinct(checked))}
          />
          "Leave it to instinct"
        </label>
      }
    </fieldset>
    // These are outside the fieldset, since the lamps that ended an attempt can be remembered.
    <div class="memory" key={seas.entered}>
      <button on.click={game.ask_and_preview(:remember)}>"Remember"</button>
      <button disabled={not report.can_recall()} on.click={game.ask_and_preview(:recall)}>
        "Recall"
      </button>
    </div>
    if report.progress is some(progress) {
      <ProgressLine progress={progress} lamps_left={report.lamps_left()}/>
    } else {
      <dl class="score">
        <div><dt>"Unseen for"</dt><dd>{clock(report.seconds_unseen)}</dd></div>
        <div><dt>"Best"</dt><dd>{clock(report.best_seconds)}</dd></div>
        <div><dt>"Spotted"</dt><dd>"{report.times_spotted}"</dd></div>
      </dl>
    }
  </section>
}

view Sockets(belly: Lamps, has_run_out: Bool) {
  <div class="sockets" role="group" aria-label="Lamps, from tail to chin">
    for socket in 0..socket_count {
      <button
        class="plain"
        aria-label="Lamp {socket + 1}"
        aria-pressed={belly.is_placed[socket]}
        disabled={has_run_out and not belly.is_placed[socket]}
        on.click={requests.order(:place_lamp(socket, not belly.is_placed[socket]))}
      ></button>
    }
  </div>
}

fn tune(tuning: Tuning) { game.ask_and_preview(:order(:tune(tuning))) }

view Sliders(tuning: Tuning, wanted: Tuning, is_stuck: Bool) {
  <fieldset class="sliders" disabled={is_stuck}>
    <Slider
      label="Brightness"
      color={:blue}
      amount={tuning.brightness}
      wanted={wanted.brightness}
      on.slide={tune(Tuning { ..tuning, brightness: value })}
    />
    <Slider
      label="Green"
      color={:green}
      amount={tuning.green}
      wanted={wanted.green}
      on.slide={tune(Tuning { ..tuning, green: value })}
    />
    <Slider
      label="Red"
      color={:red}
      amount={tuning.red}
      wanted={wanted.red}
      on.slide={tune(Tuning { ..tuning, red: value })}
    />
    <small class="muted"><span class="legend"></span>"marks the water above the fish"</small>
  </fieldset>
}

view Slider(label: Str, color: Color, amount: Percent, wanted: Percent, on.slide: Percent) {
  <label class="slider tint-{color.name}">
    <span>{label}</span>
    <span class="track">
      <input
        type="range"
        min="0"
        max="100"
        aria-label={label}
        aria-valuetext="{amount}, and the water is {wanted}"
        value={amount}
        on.input={on.slide(value)}
      />
      <span class="rail"><span class="mark" style.left="{wanted}%"></span></span>
    </span>
  </label>
}

// A narrow window follows the fish, so the sun can be out of the hand's reach.
pub view SunButton(sun: Sun) {
  if camera.side_beyond(display.shown, sun.at.x) is some(side) {
    <button
      class="plain sun-button to-{side.name}"
      class.moon={sun.is_moon}
      aria-label={if sun.is_moon { "Cover the moon" } else { "Cover the sun" }}
      on.click={requests.order(:cover_sun)}
    >
      <Icon name={if sun.is_moon { icons.moon } else { icons.sun }} class="face"/>
      <Icon name={if side == :left { icons.chevron_left } else { icons.chevron_right }}/>
    </button>
  }
}
