header { display: flex; align-items: center; gap: 0.45rem; margin-block: -0.35rem -0.15rem }
.whereabouts { flex: 1; overflow-wrap: anywhere }

.pair { display: grid; grid-template-columns: 1fr 1fr; gap: 0.3rem }
.trio { display: grid; grid-template-columns: auto auto auto; gap: 0.3rem }
.pair :global(button), .trio :global(button) { padding-inline: 0.25rem }
.trio :global(button) { gap: 0.2rem }

.split-off { display: flex; align-items: center; gap: 0.2rem }
.split-off :global(button) { flex: none }
.split-off label { display: flex; flex: 1; margin-inline-end: 0.2rem; align-items: center; gap: 0.4rem; font-weight: 400; white-space: nowrap }
.split-off input { flex: 1; width: 0; min-height: 0; height: 2rem; padding-inline: 0.25rem; text-align: center }
