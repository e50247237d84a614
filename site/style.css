@import "stet/look";

@palette { color: #1fb6e8 }

:root {
  --font-sans: ui-rounded, "Trebuchet MS", system-ui, sans-serif;
  --radius: 12px;
  --ink: #1d2440;
  --night: #171a2e;
  --water: #7fe0ff;
  --gold: #ffd23f;
}

body { margin: 0; background: var(--night) }

.game {
  display: grid;
  grid-template: auto minmax(0, 1fr) auto / minmax(0, 1fr);
  height: 100dvh;
  background: var(--night);
}

.bar { display: flex; align-items: center; gap: 4px; padding: 8px 16px }
.bar hgroup { display: flex; align-items: baseline; gap: 0 16px; margin: 0 auto 0 0; min-width: 0 }
.bar h1 { margin: 0; font-size: 1.25rem; font-weight: 800; color: var(--water); white-space: nowrap }
.bar hgroup p { margin: 0; font-weight: 700; color: white; white-space: nowrap }

.stage { position: relative; overflow: hidden }
.stage canvas { position: absolute; inset: 0; width: 100%; height: 100% }
