@import "stet/look";

@palette { color: #22b8cf; gray: cool }

:root {
  --font-size: 14px;
  --energized: #ffc94d;
  --near-miss: #ff6b6b;
  --soiled: #ffa24d;
}

.app {
  display: grid;
  grid-template:
    "header header header" auto
    "tools stage report" minmax(0, 1fr)
    "tools tracks tracks" auto
    / 16.5rem minmax(0, 1fr) 21rem;
  height: 100dvh;
  background: var(--sidebar);
}

.stage {
  grid-area: stage;
  display: grid;
  grid-template: minmax(0, 1fr) auto / minmax(0, 1fr);
  gap: 0.5rem;
  padding: 0.75rem 0.75rem 0.5rem;
}

.tracks { grid-area: tracks; min-width: 0; border-top: 1px solid var(--border); background: var(--background) }

/* The marks of a dismissed warning. */
.faint { opacity: 0.3 }

/* On a narrow or a short screen the page scrolls, with the plate and the timeline first. */
@media (width < 66rem), (height < 32rem) {
  .app {
    grid-template:
      "header header" auto
      "stage stage" auto
      "tracks tracks" auto
      "tools report" 1fr
      / minmax(0, 1fr) minmax(0, 1fr);
    height: auto;
    min-height: 100dvh;
  }

  .stage { max-height: 75dvh; padding: 0.5rem 0.25rem 0.25rem }
  .tracks { border-bottom: 1px solid var(--border) }
}

@media (width < 40rem) {
  .app { grid-template: "header" auto "stage" auto "tracks" auto "tools" auto "report" 1fr / minmax(0, 1fr) }
}
