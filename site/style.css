@import "stet/look";

@palette { color: #e9c45c }

:root {
  color-scheme: dark;
  background: #0a1815;
  --page-columns: minmax(0, 1fr) clamp(22rem, 30vw, 30rem);
  --font-heading: "Iowan Old Style", "Palatino Linotype", Palatino, Georgia, "Liberation Serif", serif;
}

.dark {
  --background: #0a1815;
  --foreground: #f1eddc;
  --card: #10231e;
  --popover: #10231e;
  --muted: #173029;
  --secondary: #21423a;
  --accent: #1d3a32;
  --muted-foreground: #a3bbaf;
  --border: #244238;
  --sun: #ffd873;
  --trouble: #ffab94;
}

/* paint/color.stet has the same four, for the canvases. */
.trumpet { --species: #a5d66f }
.quamwood { --species: #e6c43e }
.mahogany { --species: #de7d4d }
.sapodilla { --species: #35b896 }

h1, h2, h3, p { margin: 0 }
h1, h2, h3 { font-family: var(--font-heading); font-weight: 500; letter-spacing: 0 }
canvas { display: block; width: 100% }

/* The first screen */

.field {
  display: grid;
  grid-template:
    "masthead lookout" auto
    "stage lookout" minmax(26rem, 1fr)
    "roster lookout" auto / var(--page-columns);
  gap: 0.6rem 1rem;
  min-height: 100dvh;
  padding: 0.75rem 1rem;
}

.masthead { grid-area: masthead; display: flex; flex-wrap: wrap; align-items: center; gap: 0.5rem }

/* Words give way before a button does, so the buttons stay on one line. */
.masthead h1 { flex: 1; font-size: 1.7rem; font-style: italic }

.roster {
  grid-area: roster;
  display: grid;
  grid-template-columns: repeat(12, minmax(0, 1fr));
  gap: 0.3rem;
}
.roster button {
  position: relative;
  display: grid;
  place-content: center;
  justify-items: center;
  gap: 0;
  height: 3.9rem;
  padding-top: 0.5rem;
  overflow: hidden;
  border-radius: 0.5rem;
  background: var(--card);
  line-height: 1.25;
}
.roster button:hover { background: var(--accent) }
.roster button[aria-pressed="true"] { box-shadow: inset 0 0 0 2px var(--species) }
.roster i {
  position: absolute;
  inset: auto 0 0;
  background: var(--species);
  opacity: 0.22;
  transition: height 0.5s;
}
.roster b { color: var(--species) }
.roster small { color: var(--foreground) }
.roster .dead { --species: #7d8f86; --foreground: #7d8f86 }
.roster .dead i { opacity: 0.08 }
.marks {
  position: absolute;
  inset: 0.25rem 0.1rem auto;
  display: flex;
  justify-content: center;
  gap: 0.15rem;
  color: var(--trouble);
}
.marks span { min-width: 0 }
.marks svg { display: block; width: 0.8rem; max-width: 100%; height: 0.8rem }
.mark-leader { color: var(--sun) }
.mark-vines { color: #d39ae8 }
.mark-leaning { color: var(--foreground) }
.mark-kept-clear { color: #9fd8f0 }

.lookout {
  grid-area: lookout;
  display: flex;
  flex-direction: column;
  gap: 0.55rem;
  padding: 0.8rem 1rem;
  border-radius: 0.9rem;
  background: var(--card);
  font-size: 0.85rem;
  line-height: 1.4;
}
.who { display: grid; grid-template-columns: 1fr auto; align-items: center }
.who p { grid-column: span 2 }
.who .size { display: grid; font-size: 0.75rem; line-height: 1.2; text-align: end }
.who h2 { color: var(--species); font-size: 1.6rem }
.who h2 small { color: var(--foreground); font-size: 1.05rem; font-style: italic }
.who p, .prospects { color: var(--muted-foreground) }
.prospects b { color: var(--foreground); white-space: nowrap }

.dome {
  position: relative;
  width: min(100%, max(16rem, 100dvh - 29rem));
  aspect-ratio: 1;
  margin-inline: auto;
}
.dome canvas { position: absolute; inset: 0; height: 100%; cursor: crosshair; touch-action: pan-y }
.dome small {
  position: absolute;
  inset: 0 auto auto 0;
  color: var(--muted-foreground);
  font-size: 0.72rem;
  pointer-events: none;
}
.dome small + small { inset: 0 0 auto auto }

.leaves { display: grid; grid-template-columns: repeat(5, 1fr); gap: 0.25rem }
.leaves button {
  display: grid;
  place-content: center;
  justify-items: center;
  gap: 0;
  padding: 0.25rem;
  border-radius: 0.4rem;
  background: var(--muted);
  line-height: 1.25;
}
.leaves button[aria-pressed="true"] { box-shadow: inset 0 0 0 1.5px var(--sun); color: var(--sun) }

/* The sun */

.stage {
  container-type: inline-size;
  grid-area: stage;
  position: relative;
  display: grid;
  grid-template-rows: minmax(0, 1fr) auto;
  overflow: hidden;
  border-radius: 0.9rem;
  background: var(--card);
}

.sun-controls {
  display: grid;
  grid-template-columns: auto 3fr minmax(14rem, 2fr);
  align-items: center;
  gap: 0.4rem 1.2rem;
  padding: 0.5rem 0.9rem 0.6rem;
}
.sun-controls label {
  gap: 0.15rem;
  min-width: 0;
  color: var(--muted-foreground);
  font-size: 0.82rem;
  font-weight: 400;
}
.sun-controls b { color: var(--foreground); font-variant-numeric: tabular-nums }
.sun-controls label > :is(svg, input), .day::after { grid-area: 2 / 1; align-self: center }
.hour svg, .day::after {
  width: calc(100% - 1rem);
  height: 0.55rem;
  margin-inline: 0.5rem;
  border-radius: 1rem;
  background: var(--border);
}
.hour svg { fill: var(--sun); shape-rendering: crispEdges }
.day::after { content: "" }
.sun-controls input {
  appearance: none;
  z-index: 1;
  width: 100%;
  height: 1.3rem;
  margin: 0;
  background: none;
  cursor: pointer;
}
.sun-controls input::-webkit-slider-thumb {
  appearance: none;
  width: 1rem;
  height: 1rem;
  border: 2px solid var(--card);
  border-radius: 50%;
  background: #fffdf0;
}
.sun-controls input::-moz-range-thumb {
  box-sizing: border-box;
  width: 1rem;
  height: 1rem;
  border: 2px solid var(--card);
  border-radius: 50%;
  background: #fffdf0;
}

/* Each slider has room for its longest line, since one that wrapped would move it during a drag. */
@container (max-width: 43rem) {
  .sun-controls { grid-template-columns: auto minmax(0, 1fr); column-gap: 0.6rem }
  .hour { grid-area: 1 / 1 / auto / span 2 }
}

@container (max-width: 23rem) {
  .day { grid-area: 2 / 1 / auto / span 2 }
}

/* The scene */

.scenery { position: relative; min-height: 0 }
#scene { position: absolute; inset: 0; height: 100%; cursor: grab; touch-action: pan-y }
#scene:focus-visible { outline-offset: -3px }

/* The year and its news */

.year {
  margin-inline-end: 0.5rem;
  color: var(--muted-foreground);
  font: 1.05rem var(--font-heading);
}
.year b { color: var(--sun); font-size: 1.6rem; font-weight: 500 }
.run { min-width: 8.6rem }

.bulletin {
  position: absolute;
  inset: 0.75rem auto auto 0.75rem;
  display: grid;
  justify-items: start;
  gap: 0.25rem;
  max-width: 16rem;
  font-size: 0.85rem;
  line-height: 1.4;
  pointer-events: none;
}
.bulletin > * { padding: 0.25rem 0.65rem; border-radius: 0.5rem; background: #071613cc }
.bulletin p { display: flex; align-items: center; gap: 0.4rem }
.bulletin .urgent { color: var(--trouble) }
.bulletin .story { display: grid; gap: 0.3rem; padding: 0.7rem 0.9rem }
.bulletin h2 { color: var(--sun); font-size: 1.25rem; line-height: 1.15 }

.condition { display: flex; flex-wrap: wrap; gap: 0.25rem; margin: 0; padding: 0; list-style: none }
.condition li {
  margin: 0;
  padding: 0.1rem 0.55rem;
  border-radius: 1rem;
  background: var(--muted);
  font-size: 0.78rem;
}
.condition .trouble { background: #46231c; color: var(--trouble) }

/* Chores */

.chores { display: grid; gap: 0.35rem; margin-top: auto; outline: none }
.chores h3, .done {
  display: flex;
  align-items: center;
  justify-content: space-between;
  min-height: 1.9rem;
  font: italic 1.05rem var(--font-heading);
}
.done { gap: 0.5rem; color: var(--sun) }
.done button { flex: none; font: 0.8rem var(--font-sans) }
.choices { display: grid; grid-template-columns: 1fr 1fr; gap: 0.3rem }
.choices button {
  display: grid;
  justify-items: center;
  gap: 0.15rem;
  height: auto;
  padding: 0.35rem 0.2rem;
}
.choices button:disabled {
  opacity: 1;
  background: none;
  box-shadow: inset 0 0 0 1px var(--border);
  color: #7d8f86;
}
.choices span { display: flex; align-items: center; gap: 0.35rem }
.choices small, .keep-clear small { color: var(--muted-foreground); font-size: 0.7rem; font-weight: 400 }
.keep-clear { display: flex; flex-wrap: wrap; align-items: center; justify-content: space-between }
.keep-clear label { display: flex; align-items: center; gap: 0.5rem; min-height: 1.5rem; cursor: pointer }
.keep-clear input { margin: 0 }

dialog h2 { font-size: 1.6rem }
#gap-mistake { display: block; min-height: 1lh; margin-top: 0.3rem; color: var(--trouble) }
dialog:is(.transplant, .cut-back) { width: min(48rem, 100vw - 1rem); max-width: none }

/* Only the middle scrolls, so the buttons are always in view. */
dialog:is(.transplant, .cut-back)[open] { display: flex; flex-direction: column }
.pair { display: grid; grid-template-columns: 1fr 1fr; gap: 1rem; margin-top: 1rem; overflow-y: auto }
.pair canvas { aspect-ratio: 1; border-radius: 0.9rem }
figure { margin: 0 }
figcaption {
  margin-top: 0.4rem;
  color: var(--muted-foreground);
  font-size: 0.85rem;
  text-align: center;
  text-wrap: balance;
}
#plan { cursor: crosshair; touch-action: none; outline-offset: -2px }
.verdict { flex: 1 1 15rem; align-self: center }
.verdict b { color: var(--sun) }

.offers, .offers [role="radiogroup"] { display: grid; align-content: start; gap: 0.25rem }

/* A long list scrolls by itself, so the sky stays in view too. */
.cut-back .pair { grid-template-rows: minmax(6rem, 1fr) }
.offers { overflow-y: auto }
.offers button { outline-offset: -2px }
.offers label {
  display: flex;
  align-items: center;
  gap: 0.5rem;
  min-height: 2.2rem;
  padding: 0.2rem 0.6rem;
  border-radius: 0.5rem;
  background: var(--muted);
  font-weight: 400;
  line-height: 1.2;
  cursor: pointer;
}
.offers label:has(:checked) { box-shadow: inset 0 0 0 1.5px var(--sun); color: var(--sun) }
.offers label:has(:disabled) { background: none; color: var(--muted-foreground); cursor: default }
.offers input { flex: none; margin: 0 }
.offers span { flex: 1 }
.offers span::first-letter { text-transform: uppercase }
.offers small { white-space: nowrap }
.offers b { font-variant-numeric: tabular-nums }

/* The replay */

.replay {
  position: absolute;
  inset: auto 0.75rem 0.75rem;
  display: flex;
  align-items: center;
  gap: 0.5rem;
  max-width: 30rem;
  margin-inline: auto;
  padding: 0.15rem 1rem 0.15rem 0.4rem;
  border-radius: 2rem;
  background: #071613cc;
}
.replay input { flex: 1 }

/* The notebook */

.notebook {
  display: grid;
  grid-template-columns: var(--page-columns);
  gap: 1rem;
  padding: 0.25rem 1rem 1rem;
}
.notebook > section {
  --background: var(--card);
  display: flex;
  flex-direction: column;
  gap: 0.6rem;
  padding: 1rem;
  border-radius: 0.9rem;
  background: var(--card);
  font-size: 0.85rem;
}
.notebook header { display: flex; align-items: center; justify-content: space-between }
.notebook h2 { font-size: 1.35rem; font-style: italic }
.notebook p, .journal small { color: var(--muted-foreground) }
.notebook .lead { color: var(--foreground); font-size: 1rem }
#race-chart { flex-grow: 1; height: 20rem }
#rings { width: min(100%, 19rem); aspect-ratio: 1; margin-inline: auto }
#ring-strip { height: 6rem }

.journal { max-height: 32rem; margin: 0; padding: 0; overflow-y: auto; list-style: none }
.journal li { padding-inline-start: 3.8rem; text-indent: -3.8rem }
.journal small { display: inline-block; width: 3.8rem; text-indent: 0; white-space: pre }
.notebook .link { color: var(--species); font-weight: 600 }

/* Phones and narrow windows */

@media (62rem < width <= 66rem) {
  .masthead h1 { font-size: 1.3rem }
}

@media (max-width: 62rem) {
  :root { --page-columns: minmax(0, 1fr) }
  .field {
    grid-template: "masthead" "stage" "roster" "lookout" / var(--page-columns);
    min-height: 0;
    padding: 0 0.5rem 0.5rem;
  }
  .masthead {
    position: sticky;
    top: 0;
    z-index: 2;
    padding-block: 0.5rem;
    background: var(--background);
  }
  .scenery { height: min(110vw, 70dvh); min-height: 18rem }
  .dome { width: min(100%, 24rem) }
  .notebook { padding-inline: 0.5rem }
}

@media (max-width: 44rem) {
  /* The title scrolls away, and the year stays. */
  .masthead { top: -2.6rem; gap: 0.35rem }
  .masthead h1 { flex-basis: 100%; line-height: 2.2rem }
  .year { flex: 1; margin: 0; font-size: 0.9rem }
  .run { min-width: 7rem }
  .run svg { display: none }
  .roster { grid-template-columns: repeat(6, minmax(0, 1fr)) }
  .bulletin { inset: 0.5rem 0.5rem auto; max-width: none; font-size: 0.78rem }
  .bulletin h2 { font-size: 1.1rem }
  .bulletin .welcome { margin-top: 22vw }

  /* The winner may be anywhere in the scene, so the last year's news goes under it. */
  .bulletin.ending { position: static; justify-items: stretch; padding: 0.5rem 0.5rem 0 }

  dialog:is(.transplant, .cut-back) { padding: 1rem }
  dialog:is(.transplant, .cut-back) footer { margin-top: 0.5rem }
  .pair { grid-template-columns: 1fr; gap: 0.5rem; margin-top: 0.5rem }
  .pair figure + figure { display: grid; grid-template-columns: 1fr 1fr; align-items: center }
  .cut-back figure canvas { width: min(100%, 12.75rem); margin-inline: auto }

  /* The table does without the species and the rings. */
  .notebook :is(th, td):is(:nth-child(2), :last-child) { display: none }
}

@media (max-width: 22rem) {
  .masthead { column-gap: 0.25rem }
  .masthead > button:not(.icon) { padding-inline: 0.5rem }
  .year { font-size: 0.8rem }
  .year b { font-size: 1.25rem }
  .run { min-width: 6.2rem }
}
