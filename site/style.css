@import "stet/look";

@palette { color: #e08a4c; gray: cool }

html, body { height: 100%; margin: 0; background: #0b1113; }

.kitchen {
  display: grid;
  grid-template: "stage" minmax(0, 1fr) "toolbar" auto / minmax(0, 1fr);
  height: 100dvh;
}

.stage { grid-area: stage; position: relative; }
.stage canvas { position: absolute; width: 100%; height: 100%; touch-action: none; cursor: crosshair; }
.stage .alert { position: absolute; inset: 1rem 1rem auto; }

.toolbar {
  grid-area: toolbar;
  display: flex;
  flex-wrap: wrap;
  gap: 0.5rem 1rem;
  align-items: center;
  justify-content: center;
  padding: 0.7rem 1rem;
  background: #0b1113;
}

.flame { display: flex; flex: 0 1 18rem; gap: 0.5rem; align-items: center; }
.flame svg { color: var(--primary-text); font-size: 1.3rem; }
.flame input { flex: 1; }
.flame output { width: 2.6rem; font-variant-numeric: tabular-nums; }
