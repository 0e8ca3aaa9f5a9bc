.help { width: 44rem; background: var(--paper) }
.help h2 { margin: 0; font-size: 1.5rem }
.help h3 { font-size: 1.15rem }
.help ul { padding-inline-start: 1.2rem; list-style: disc }

.examples { display: grid; grid-template-columns: repeat(auto-fit, minmax(min(15rem, 100%), 1fr)); gap: 1.2rem }

figure { margin: 0 }
figure svg { width: 100% }
polygon { fill: #a6b87a }
.blowing { fill: none; stroke: var(--primary-text); stroke-width: 4; stroke-linecap: round; stroke-linejoin: round }

/* On a phone the tools have to stay next to the moor. The browser would still take the primer for
   the first panel, and hold it still as the closer look changes length above it. */
@media (max-width: 56rem) {
  .primer { order: 1; overflow-anchor: none }
}
