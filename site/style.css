@import "stet/look";

@palette { color: #7a3f7d; gray: warm }

:root {
  --font-heading: "Iowan Old Style", "Palatino Linotype", Palatino, Georgia, serif;
  --radius: 10px;

  --sky: light-dark(#cfe2ea, #141a2e);
  --horizon: light-dark(#f8eedb, #3a2c4a);
  --paper: light-dark(#fffcf5, #25232f);
  --peat: #2c2a33;
  --lettered: #a5501c;
  --numbered: #27618f;
  --wyvern: #b8302f;
  --blueprint: #1f5fd0;
  --power: #ffd45c;
  --met: #d8efbd;
  --over: #ffd3c4;
}

h2, h3 { font-family: var(--font-heading) }

body {
  min-height: 100dvh;
  background:
    url(./hills.svg) bottom / max(100%, 60rem) auto no-repeat,
    linear-gradient(var(--sky), var(--horizon) 80%);
}

.panel {
  display: grid;
  grid-template-columns: minmax(0, 1fr);
  gap: 0.6rem;
  padding: 0.8rem 1rem;
  border-radius: 14px;
  background: var(--paper);
  box-shadow: 0 1px 2px #0002, 0 6px 20px #2c1a3312;
}

.panel :is(h2, p) { margin: 0 }
.panel h2 { font-size: 1.25rem }

/* A phone is this narrow only when its font is enlarged. */
@media (width < 20rem) {
  dialog { padding-inline: 1rem }
  .panel { padding-inline: 0.5rem }
  .panel, .panel .row { gap: 0.3rem }
  .panel button { max-width: 100%; white-space: normal }
}

/* With forced colors on, the look leaves what's chosen to its own colors. Its words and its ground
   have to be the system's pair, whatever a part's own styles say. */
@media (forced-colors: active) {
  [aria-pressed=true], [aria-selected=true], [aria-current] {
    background: Highlight !important;
    color: HighlightText !important;
  }
}
