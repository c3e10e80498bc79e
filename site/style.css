@import "stet/look";

@palette { color: #22b8cf; gray: cool }

:root {
  --font-size: 14px;
  --energized: #ffc94d;
  --near-miss: #ff6b6b;
  --soiled: #ffa24d;
}

.app {
  display: grid;
  grid-template:
    "header header header" auto
    "tools stage report" minmax(0, 1fr)
    "tools tracks tracks" auto
    / 16.5rem minmax(0, 1fr) 21rem;
  height: 100dvh;
  background: var(--sidebar);
}

.stage {
  grid-area: stage;
  display: grid;
  grid-template: minmax(0, 1fr) auto / minmax(0, 1fr);
  gap: 0.5rem;
  padding: 0.75rem 0.75rem 0.5rem;
}

.tracks { grid-area: tracks; min-width: 0; border-top: 1px solid var(--border); background: var(--background) }
