@import "stet/look";
@palette { color: #d9773a; gray: warm; }

html, body { margin: 0; height: 100%; overflow: hidden; background: #1a120d; }
main { color: #fff7ee; user-select: none; }
canvas { position: fixed; inset: 0; width: 100%; height: 100%; touch-action: none; cursor: crosshair; }
canvas:focus-visible { outline: 2px solid #f6d3a4; outline-offset: -2px; }

/* Only the buttons take the pointer, so a stroke can begin anywhere else. */
header, footer { position: fixed; inset-inline: 0; display: flex; gap: 0.5rem; padding: 1rem; pointer-events: none; }
header { top: 0; flex-wrap: wrap; align-items: start; justify-content: space-between; }
footer { bottom: 0; flex-direction: column; align-items: center; }

.title { padding: 0.55rem 0.85rem; border-radius: 12px; background: #24140cc0; backdrop-filter: blur(10px); }
h1 { margin: 0; font: 400 1.2rem/1.3 Georgia, "Times New Roman", serif; letter-spacing: 0.01em; }

.standing { --swatch: #e0703a; }
.loose { --swatch: #f6d3a4; }
.departed { --swatch: #8fb4e0; }
.bar { display: flex; height: 5px; margin: 0.4rem 0; border-radius: 3px; overflow: hidden; background: #ffffff20; }
.bar span { background: var(--swatch); }
.ledger { display: grid; grid-template-columns: repeat(4, 3.9rem); gap: 0; margin: 0; font-size: 0.78rem; line-height: 1.35; }
.ledger > div { display: block; }
.ledger dt { color: var(--swatch, #d8c8ba); font-size: 0.7rem; filter: brightness(1.15); }
.ledger dd { margin: 0; font-variant-numeric: tabular-nums; }

.hint { margin: 0; text-align: center; text-shadow: 0 1px 3px #2a1206, 0 0 12px #2a1206; }
.unkept { margin: 0; padding: 0.2rem 0.7rem; border-radius: 12px; color: #f6d3a4; background: #24140cc0; }
.keys { display: none; }
canvas:focus-visible ~ footer .keys { display: block; }
.dock { display: flex; flex-direction: column; align-items: center; gap: 0.5rem; width: 100%; }
.toolbar { display: flex; flex-wrap: wrap; justify-content: center; gap: 0.5rem; }

.glass { display: flex; gap: 2px; padding: 4px; border-radius: 12px; background: #24140cc0; backdrop-filter: blur(10px); pointer-events: auto; }
.glass > button { color: inherit; }
.glass > button:hover, .timeline button:hover { background: #ffffff20; }
.glass > button[aria-pressed="true"] { color: #2a1408; background: #f6d3a4; }

.time { align-items: center; width: min(100%, 46rem); }
.time > .pause { min-width: 5.6rem; }
.age { order: 1; min-width: 6.4em; margin: 0 0.6rem 0 auto; text-align: right; color: #d8c8ba; font-variant-numeric: tabular-nums; white-space: nowrap; }
.age b { color: #fff7ee; font-weight: 600; }
.timeline { display: flex; flex: 1; align-items: center; }
.timeline input { flex: 1; width: 0; min-width: 0; height: 2rem; margin: 0; touch-action: none; }
.timeline button { padding-inline: 0.5rem; color: inherit; }
.replaying { padding: 0.1rem 0.6rem; border-radius: 12px; color: #2a1408; background: #f6d3a4; text-shadow: none; }

.no-gpu { position: fixed; inset: 45% 0 auto; text-align: center; }

@media (max-width: 760px), (max-height: 520px) {
  header, footer { padding: 0.5rem; }
  .glass > button { flex-direction: column; gap: 2px; height: auto; min-width: 3.7rem; padding: 0.35rem 0.3rem; font-size: 0.75rem; }
  header .glass > button { min-width: 2.75rem; }
  .time { flex-wrap: wrap; }
  .time > button { flex-direction: row; gap: 4px; height: 2.4rem; min-width: 2.8rem; }
  .time > .pause { min-width: 4.2rem; }
  .age { order: 0; }
  .timeline { flex-basis: 100%; }
}

/* In a low window the controls keep to the corners, clear of the rock. */
@media (max-height: 520px) {
  footer { gap: 0.15rem; font-size: 0.8rem; }
  h1 { font-size: 0.9rem; }
  .title { padding: 0.2rem 0.6rem; }
  .bar { margin: 0.15rem 0; }
  .ledger { grid-template-columns: repeat(4, 3.4rem); }
  .dock { flex-flow: row wrap; align-items: end; justify-content: center; gap: 0.3rem; }
  .toolbar { gap: 0.3rem; }
  .toolbar button { min-width: 2.5rem; padding-inline: 0.1rem; }
  .time { flex: 1 1 15.5rem; gap: 0 2px; max-width: 26rem; padding-block: 2px; }
  .time button { height: 1.85rem; min-height: 0; padding-block: 0; }
  .time > button { min-width: 1.9rem; }
  .time > .pause { min-width: 3.9rem; }
  .age { margin-right: 0.2rem; font-size: 0.72rem; }
  .timeline input { height: 1.85rem; }
}

/* With no room for the time controls beside the tools, they take one line above them. */
@media (max-height: 520px) and (max-width: 630px) {
  .time { flex: 1 1 100%; flex-wrap: nowrap; max-width: none; }
  .timeline { flex-basis: 0; }
  .age { order: 1; }
}

@media (max-height: 520px) and (max-width: 529px) {
  header .glass > button { min-width: 2.3rem; padding-inline: 0.1rem; }
  .title { padding-inline: 0.45rem; }
  .ledger { grid-template-columns: repeat(4, 3.2rem); }
}

/* The age would otherwise take a line of its own from the picture. */
@media (max-width: 374px) {
  .age { margin-right: 0.2rem; font-size: 0.72rem; }
}
