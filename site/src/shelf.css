.shelf { width: 38rem; background: var(--paper) }

h2 { margin: 0; font-size: 1.5rem }
h3 { margin: 0.9rem 0 0.4rem; font-size: 1.15rem }
h3 small { margin-inline-start: 0.4rem; font: 0.8rem var(--font-sans) }

.numbers { display: grid; grid-template-columns: repeat(12, 1fr); gap: 0.3rem; margin: 0 }

a {
  border-radius: 8px;
  background: var(--selected);
  color: var(--foreground);
  line-height: 2.2rem;
  text-align: center;
  text-decoration: none;
}

a.solved { background: var(--met); color: var(--peat) }
a:is(:hover, [aria-current]) { box-shadow: 0 0 0 2px var(--primary-text) }

@media (max-width: 36rem) {
  .numbers { grid-template-columns: repeat(8, 1fr) }
}

@media (width < 20rem) {
  .numbers { grid-template-columns: repeat(4, 1fr) }
}
