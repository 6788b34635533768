@import "stet/look";

@palette { color: #e08a4c; gray: cool }

html, body { height: 100%; margin: 0; background: #0b1113; }

.kitchen {
  display: grid;
  grid-template: "stage panel" minmax(0, 1fr) "toolbar panel" auto / minmax(0, 1fr) clamp(15.5rem, 36vw, 21rem);
  height: 100dvh;
}

.stage { grid-area: stage; position: relative; }
.stage canvas { position: absolute; width: 100%; height: 100%; touch-action: none; cursor: crosshair; }
.stage .alert { position: absolute; inset: 1rem 1rem auto; }

.toolbar {
  grid-area: toolbar;
  display: flex;
  flex-wrap: wrap;
  gap: 0.5rem 1rem;
  align-items: center;
  justify-content: center;
  padding: 0.7rem 1rem;
  background: #0b1113;
}

/* It's as wide with either label, so that the toolbar doesn't shift. */
.toolbar .dough { min-width: 6.3rem; }

.flame { display: flex; flex: 0 1 18rem; gap: 0.5rem; align-items: center; }
.flame svg { color: var(--primary-text); font-size: 1.3rem; }
.flame input { flex: 1; }
.flame output { width: 2.6rem; font-variant-numeric: tabular-nums; }

.panel {
  grid-area: panel;
  container-type: inline-size;
  display: flex;
  flex-direction: column;
  gap: 1.2rem;
  padding: 1.4rem 1.5rem;
  overflow-y: auto;
  border-left: 1px solid #1d282b;
  background: #0b1113;
  font-variant-numeric: tabular-nums;
}

.panel > * { flex: none; }
.panel :is(h1, h2, h3, p, dl, dd) { margin: 0; }
.panel :is(h1, h3) { color: #93a5a8; font-size: 0.72rem; font-weight: 600; letter-spacing: 0.1em; text-transform: uppercase; }
.panel section { display: grid; gap: 0.55rem; }
.panel dt { color: #93a5a8; font-weight: 400; }

/* The switch reaches into the margins, so that it takes little room of its own. */
.panel header { display: flex; gap: 0.5rem; align-items: center; justify-content: space-between; }
.units { flex: none; margin: -0.6rem 0; }
.units button { padding: 0 0.4rem; font-size: 0.8rem; }

.story { display: grid; gap: 0.5rem; align-content: start; min-height: 8.6rem; }
.story h2 { color: #f6e9d8; font: 1.8rem/1.15 Georgia, "Times New Roman", serif; }
.story .advice { color: #f0a468; }

.figures { display: grid; grid-template-columns: repeat(3, 1fr); gap: 0; justify-items: start; }
.figures div { white-space: nowrap; }
.figures dt { font-size: 0.8rem; }
.figures dd { font-size: 1.3rem; }

/* The columns stay put as their figures change, unless one needs more room. */
.batch table { width: 100%; margin: 0; }
.batch th { width: 29%; white-space: normal; }
.batch th:nth-child(-n + 2) { width: 21%; }
.batch :is(th, td) { padding: 0.2rem 0.375rem 0.2rem 0; }
.batch :is(th, td):last-child { padding-right: 0; }
.batch td span { white-space: nowrap; }
.batch tr:first-child td { padding-top: calc(0.2rem - 1px); }
.batch small { color: #93a5a8; line-height: 1; }
.batch .hint { color: #93a5a8; font-size: 0.8rem; }
.batch .due { color: #f0a468; font-weight: 600; }

.outcomes ol { display: grid; gap: 0.5rem; margin: 0; padding: 0; list-style: none; }
.outcomes li + li { padding-top: 0.5rem; border-top: 1px solid #1d282b; }
.outcomes dl { display: grid; grid-template-columns: repeat(3, 1fr); gap: 0; justify-items: start; }
.outcomes :is(dt, p) { color: #93a5a8; font-size: 0.8rem; }

.side-done, .verdict-just_right { color: #8fd6a0; }
.side-overdone, .verdict-overdone, .verdict-uneven { color: #f08c7a; }

.curve line { stroke: #1d282b; }
.curve text { fill: #93a5a8; font-size: 10px; }
.curve .past { fill: #f0a468; opacity: 0.7; }
.curve .now { fill: #fff; }

.water { --swatch: #2a9db8; }
.steam { --swatch: #fff; }
.vapor { --swatch: #77838a; }
.shares { display: flex; gap: 1px; height: 0.5rem; }
.shares span { min-width: 1px; background: var(--swatch); }

.books { display: grid; grid-template-columns: 1fr; gap: 0.15rem; }
.books div { display: flex; align-items: baseline; justify-content: space-between; }
.books dt::before { content: ""; display: inline-block; width: 0.5rem; height: 0.5rem; margin-right: 0.5rem; border-radius: 50%; background: var(--swatch); }
.books .total { padding-top: 0.2rem; border-top: 1px solid #2a383c; font-weight: 600; }

/* On a phone that's held sideways, the panel is narrow. */
@media (max-width: 56rem) and (orientation: landscape) {
  .panel { padding-inline: 0.75rem; }
}

@container (width < 17rem) {
  .figures, .outcomes dl { column-gap: 0.5rem; }
  .figures dd { font-size: 1rem; }
  .outcomes dd { font-size: 0.8rem; }
  .batch th:nth-child(n + 2) { width: 24%; }
  .batch th:first-child { width: 28%; }
  .batch th { vertical-align: bottom; }
  .batch td { vertical-align: top; }
  .batch small { display: block; }
}

/* A tall window has the panel under the kettle. */
@media (max-aspect-ratio: 1/1) {
  .kitchen { grid-template: "stage" min(88vw, 62dvh) "toolbar" auto "panel" 1fr / minmax(0, 1fr); height: auto; min-height: 100dvh; }
  .panel { border-left: 0; border-top: 1px solid #1d282b; }
  .batch { order: -3; }
  .panel header, .story { order: -2; }
  .outcomes { order: -1; }
}
