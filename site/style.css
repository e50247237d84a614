@import "stet/look";

@palette { color: #1fb6e8 }

:root {
  --font-sans: ui-rounded, "Trebuchet MS", system-ui, sans-serif;
  --radius: 12px;
  --ink: #1d2440;
  --night: #171a2e;
  --water: #7fe0ff;
  --gold: #ffd23f;
}

body { margin: 0; background: var(--night) }

.game {
  display: grid;
  grid-template: auto minmax(0, 1fr) auto / minmax(0, 1fr);
  height: 100dvh;
  background: var(--night);
}

.bar { display: flex; align-items: center; gap: 4px; padding: 8px 16px }
.bar hgroup { display: flex; align-items: baseline; gap: 0 16px; margin: 0 auto 0 0; min-width: 0 }
.bar h1 { margin: 0; font-size: 1.25rem; font-weight: 800; color: var(--water); white-space: nowrap }
.bar hgroup p { margin: 0; font-weight: 700; color: white; white-space: nowrap }

.stage { position: relative; overflow: hidden }
.stage canvas { position: absolute; inset: 0; width: 100%; height: 100% }

.clock { display: flex; align-items: baseline; gap: 8px; margin: 0 12px 0 0; white-space: nowrap }
.clock b { font-size: 1.25rem; font-variant-numeric: tabular-nums; color: white }
.clock small { color: var(--muted-foreground) }

.tip {
  position: absolute;
  inset: 12px 12px auto;
  width: fit-content;
  margin: 0 auto;
  padding: 8px 18px;
  border-radius: 18px;
  background: #171a2ed0;
  color: white;
  font-size: 1rem;
  text-align: center;
  pointer-events: none;
}

.pads { display: flex; justify-content: center; gap: 40px; padding: 10px 12px 12px }
.cluster { display: flex; gap: 8px }

.pad {
  height: auto;
  padding: 6px 14px 6px 8px;
  border: 0;
  background: #2a2f4f;
  color: white;
  box-shadow: 0 3px 0 #0c0e1c;
  touch-action: none;
  user-select: none;
  -webkit-user-select: none;
}

.pad[aria-pressed="true"] { background: var(--water); color: var(--ink); box-shadow: none; translate: 0 3px }

.pad kbd {
  display: grid;
  place-items: center;
  width: 30px;
  height: 30px;
  border: 0;
  border-radius: 8px;
  background: white;
  color: var(--ink);
  font: 800 1rem var(--font-sans);
}
