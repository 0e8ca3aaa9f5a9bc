.ways { display: grid; gap: 0.4rem; outline: none }
.ways > button { justify-self: start }

ul { display: grid; gap: 0.2rem; margin: 0; padding: 0; list-style: none }
ul:empty { display: none }
li { margin: 0 }

.way {
  display: flex;
  flex-wrap: wrap;
  align-items: center;
  justify-content: start;
  gap: 0.1rem 0.6rem;
  width: 100%;
  padding: 0.25rem 0.4rem;
  border: 2px solid transparent;
  border-radius: 10px;
  background: var(--secondary);
  line-height: 1.2;
  text-align: start;
  white-space: normal;
}

.way:hover { border-color: var(--border) }
.way[aria-pressed=true] { border-color: var(--blueprint); background: color-mix(in srgb, var(--blueprint) 14%, var(--paper)) }

.words { display: grid; flex: 1 1 10.5rem; min-width: 0 }
.words strong { font-size: 0.85rem }
.words small { color: inherit; font-size: 0.78rem }

svg { flex: none; max-width: 100%; height: auto }
polygon { fill: light-dark(#d9cfe3, #57506a); stroke: #4a405a55; stroke-width: 3 }
text { font-size: 36px; fill: var(--muted-foreground); text-anchor: middle }
.built polygon { fill: var(--blueprint) }
.built text { font-weight: 700; fill: var(--foreground) }

@media (forced-colors: active) {
  .way[aria-pressed=true] text { fill: HighlightText }
}

/* It stays in the window while any of the moor does. */
.back { position: sticky; bottom: 0.5rem; display: flex; margin: 0.3rem 0 0 auto }

/* On a phone the words go under the picture, unless the cable is short. */
@media (max-width: 36rem) {
  .words { flex-basis: 12.5rem }
}
