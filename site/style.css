@import "stet/look";
@palette { color: #4db8f0 }

/* src/paint/picture.stet reads the page's dark from here. */
:root {
  --page-dark: #020812; --behind-words: color-mix(in srgb, var(--page-dark) 81.57%, transparent); --alarm: #ffb545;
  --font-size: 14px; --font-heading: Georgia, "Times New Roman", serif;
}
body { margin: 0; background: var(--page-dark); }
main { min-height: 100dvh; background: var(--page-dark); color: #dcecf7; }

/* ## The layout */

/* In a large window, the picture has the whole height, and the panels float in the water. */
:root { --picture-height: 100dvh; scroll-padding-top: 0; }
.play { display: contents; }
.sea { position: sticky; top: 0; z-index: 1; height: var(--picture-height); overflow: hidden; user-select: none; }
.panel {
  position: fixed; z-index: 2; top: 18.5dvh; width: 270px; max-height: 67dvh; overflow: auto;
  display: grid; gap: 0.8rem; max-width: 28rem; margin: 0 auto; padding: 1rem;
  border: 1px solid #9fdcff26; border-radius: 12px; background: #03121fb8; backdrop-filter: blur(8px);
}
.lamps { left: 1rem; gap: 0.5rem; padding-block: 0.7rem; }
.lamps .sliders { margin-top: 0.2rem; }
.guide { right: 1rem; width: auto; }
.labels { position: relative; flex: 1; } /* They're on the caption's line, so they start after it. */
.telltale { top: 55%; }

/* In a small window, the panels lie below the picture, and the labels above the strip. */
@media not ((min-width: 1000px) and (min-height: 540px)) {
  /* The padding brings a control that takes the focus out from under the picture. */
  :root { --picture-height: 60dvh; scroll-padding-top: var(--picture-height); }
  .panel {
    position: static; z-index: auto; width: auto; max-height: none; overflow: visible;
    gap: 0.8rem; padding: 1rem; border: 0; border-radius: 0; background: none; backdrop-filter: none;
  }
  .lamps .sliders { margin-top: 0; }
  .labels { position: absolute; inset: 0; }
  .telltale { top: -0.9em; }

  /* An attempt leaves no time to scroll, so everything draws closer. */
  .in-challenge { --picture-height: 50dvh; }
  .in-challenge .panel { gap: 0.3rem; padding: 0.4rem 1rem 0; }
  .in-challenge .advice { min-height: 2.5em; line-height: 1.25; }
  .in-challenge .sliders { gap: 0.2rem; margin-top: 0.3rem; }
  .in-challenge .score { padding: 0; border: 0; }
  .in-challenge .guide { display: flex; flex-wrap: wrap; align-items: center; justify-content: space-between; row-gap: 0; }
  .in-challenge .guide ul, .in-challenge .guide details[open] { flex-basis: 100%; }

  /* In an upright window that's no smaller than a phone's, the picture gives up whatever height the lamp panel needs. */
  @media (orientation: portrait) and (min-width: 320px) and (min-height: 560px) {
    .in-challenge .play { display: flex; flex-direction: column; max-height: 100dvh; }
    .in-challenge .lamps { width: 100%; }
  }
}

/* ## The picture. Of its 89 cells of height, the sky has 14 and the strip 11. */

canvas { display: block; width: 100%; height: 100%; touch-action: none; cursor: crosshair; }
canvas.over-socket { cursor: pointer; }
canvas.over-movable { cursor: grab; }
canvas.over-movable:active { cursor: grabbing; }
canvas:focus-visible { outline-offset: -3px; }
.ring {
  display: none; position: absolute; width: 20px; height: 20px; translate: -50% -50%; pointer-events: none;
  border: 2px solid #fff; border-radius: 50%; box-shadow: 0 0 0 2px var(--page-dark);
}
.ring span {
  position: absolute; top: 26px; left: 50%; translate: -50%; padding: 0 0.7em; border-radius: 1em;
  font-size: 11px; white-space: nowrap; background: var(--behind-words);
}
canvas:focus-visible + .ring { display: block; }
main > .alert { position: fixed; z-index: 2; inset: 1rem auto auto 1rem; }

/* It sits in the middle of the sky's height, at the side that the sun or moon is beyond. */
.sun-button {
  position: absolute; top: max(0px, 100% * 7 / 89 - 22px); display: flex; align-items: center; justify-content: center;
  gap: 0; width: 56px; height: 44px; padding: 0; border: 1px solid #ffffff50; border-radius: 22px;
  color: #ffd75e; background: #03121fb8; cursor: pointer; touch-action: manipulation;
}
.sun-button:focus-visible { outline: 3px solid #fff; outline-offset: -3px; }
.sun-button.to-left { left: 6px; flex-direction: row-reverse; }
.sun-button.to-right { right: 6px; }
.sun-button.moon { color: #dfe9ff; }
.sun-button svg { flex: none; width: 16px; height: 16px; }
.sun-button .face { width: 26px; height: 26px; fill: currentColor; filter: drop-shadow(0 0 5px); }

.strip {
  position: absolute; inset: calc(100% * 78 / 89) 0 calc(100% * 5.4 / 89); display: flex; gap: 0.4rem; pointer-events: none;
}
.caption, .telltale, .ruler {
  font-size: 11px; font-weight: 600; letter-spacing: 0.1em; text-transform: uppercase; white-space: nowrap;
}
.caption { position: relative; top: 55%; translate: 0 -50%; align-self: start; margin-left: 1rem; color: #fff; }
.telltale, .ruler { position: absolute; padding: 0 0.7em; }
.telltale { translate: -50% -50%; border-radius: 1em; color: var(--alarm); background: var(--behind-words); }
.ruler { visibility: hidden; }
.ruler::before { content: attr(data-words); }

/* ## The panels */

.panel p { margin: 0; }
.panel header { display: flex; align-items: center; justify-content: space-between; gap: 0.5rem; }
h1 { margin: 0; font-size: 1.2rem; font-style: italic; font-weight: 400; white-space: nowrap; }

.verdict { padding: 0.1em 0.65em; border-radius: 1em; font-size: 12px; font-weight: 700; color: #04121c; }
.verdict-hidden { background: #6ff0c0; }
.verdict-showing { background: var(--alarm); }
.verdict-spotted { background: #ff6a55; }
.advice { min-height: 2.8em; line-height: 1.4; }

fieldset.controls, fieldset.sliders { min-width: 0; margin: 0; padding: 0; border: 0; }
.controls { display: grid; gap: inherit; }

.sockets { display: grid; grid-template-columns: repeat(12, 1fr); gap: 4px; }
.sockets button {
  width: 100%; min-width: 0; min-height: 0; aspect-ratio: 1; padding: 0;
  border: 1.5px solid #7fa6bd; border-radius: 50%; background: var(--page-dark); cursor: pointer;
}
.sockets button[aria-pressed="true"] { border-color: #e6fbff; background: #e6fbff; box-shadow: 0 0 8px #6fd3ff; }

.sliders { display: grid; gap: 0.6rem; }
.slider { grid-template-columns: 5.6em 1fr; align-items: center; gap: 0; font-weight: 400; }
.tint-green input { filter: hue-rotate(-60deg); }
.tint-red input { filter: hue-rotate(160deg); }
.track { position: relative; display: flex; }
.track input { width: 100%; margin: 0; }
.rail { position: absolute; inset: -6px 8px auto; pointer-events: none; }
.mark, .legend { border: 5px solid transparent; border-top: 7px solid #ffe9a8; border-bottom: 0; }
.mark { position: absolute; translate: -50%; transition: left 0.2s linear; }
.legend { display: inline-block; margin-right: 0.5em; }

.score { display: flex; justify-content: space-between; margin: 0; padding-top: 0.7rem; border-top: 1px solid #9fdcff26; }
.score dt { font-size: 12px; font-weight: 400; color: #93b2c6; }
.score dd { margin: 0; font-size: 1.25rem; font-variant-numeric: tabular-nums; }

.seas, .memory { display: flex; gap: 0.4rem; }
.seas button, .memory button { flex: auto; min-height: 32px; padding: 0 0.3em; font-size: 13px; white-space: nowrap; background: #9fdcff26; }
.seas button:hover, .memory button:enabled:hover { background: #9fdcff40; }
.memory button { flex: 1; }
.attempt { gap: 1rem; white-space: nowrap; }
.attempt .filling { flex: 1; min-width: 0; }
.attempt .filling dt { font-weight: 700; color: inherit; }
.attempt progress { width: 100%; height: 12px; vertical-align: middle; border-radius: 6px; background: #9fdcff26; }
.attempt progress::-webkit-progress-bar { height: 100%; background: none; }
.attempt progress::-webkit-progress-value { height: 100%; border-radius: 6px; background: #6ff0c0; }
.attempt progress::-moz-progress-bar { height: 100%; border-radius: 6px; background: #6ff0c0; }

/* It lies over the sky, so that it hides neither the fish nor the panels. */
.outcome {
  position: absolute; top: 4%; left: 50%; translate: -50%; width: max-content; max-width: min(22rem, 90%);
  padding: 0.7rem 1.2rem; text-align: center; outline: none;
  border: 1px solid #9fdcff50; border-radius: 12px; background: #03121fe8;
}
.outcome h2, .challenges h2 { margin: 0; font-size: 1.5rem; font-style: italic; font-weight: 400; }
.outcome h2 { color: var(--alarm); }
.outcome .won { color: #6ff0c0; }
.outcome p { margin: 0.3rem 0 0; }

.challenges { border: 1px solid #9fdcff40; color: #dcecf7; background: #03121f; }
.challenges p { margin: 0.5rem 0 0.8rem; }
.challenges ul { display: grid; gap: 0.5rem; margin: 0; padding: 0; list-style: none; }
.challenges li button {
  display: grid; grid-template-columns: 1fr auto; gap: 0.1rem 1rem; width: 100%; padding: 0.6rem 0.8rem;
  border: 1px solid #9fdcff26; border-radius: 8px; text-align: left; white-space: normal; cursor: pointer;
}
.challenges li button:hover { background: #9fdcff1a; }
.challenges .record { color: #93b2c6; font-variant-numeric: tabular-nums; }
.challenges .record b { color: #6ff0c0; }
.challenges .aim { grid-column: 1 / -1; color: #93b2c6; }
.challenges .close { position: absolute; top: 0.8rem; right: 0.8rem; margin: 0; }

.guide ul { display: grid; gap: 0.4rem; margin: 0; padding: 0; list-style: none; }
.guide li { display: flex; align-items: center; gap: 0.6rem; }
.guide li svg { flex: none; color: #8fd4f7; }
.guide details { min-width: 0; margin: 0; padding: 0; border: 0; }
.guide summary { padding: 0; font-weight: 400; }
.ledger { margin-top: 0.5rem; }
.ledger table, .ledger th, .ledger td { font-size: 11px; background: none; white-space: nowrap; }
.ledger th, .ledger td { height: auto; padding: 0.25rem 0.3rem; }
.ledger tbody tr:last-child { font-weight: 700; }
