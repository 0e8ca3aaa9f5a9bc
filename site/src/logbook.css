.pages { display: grid; grid-template-columns: repeat(auto-fit, minmax(8.2rem, 1fr)); gap: 1.3rem }

@media (width < 21rem) {
  .pages { gap: 0.5rem }
}

.readings { overflow: visible; border: 0; background: none; --row-background: transparent }
.readings :global(table) { width: 100%; min-width: 0; table-layout: fixed }

.readings :global(:is(th, td, tr)) {
  height: auto;
  padding: 1.5px;
  border: 0;
  background: none;
  box-shadow: none;
  overflow: visible;
  text-align: center;
}

/* The heads have no background, so they mustn't stay behind as the ways scroll the page. */
.readings :global(:is(thead, th)) { position: static }

th { font-size: 0.72rem; line-height: 1.2 }
th:first-child { width: 1.8rem }

.name { display: block; width: 1.5rem; border-radius: 6px; background: var(--numbered); color: white; line-height: 1.5rem }
.name.lettered { background: var(--lettered) }

.reading {
  display: block;
  width: 100%;
  border-radius: 6px;
  background: var(--secondary);
  font-variant-numeric: tabular-nums;
  line-height: 1.5rem;
  text-align: center;
}

.reading.today { font-weight: 700 }
.reading.met { background: var(--met); color: var(--peat) }
.reading.over { background: var(--over); color: var(--peat); text-decoration: underline }
.reading[aria-pressed=true] { box-shadow: 0 0 0 2px var(--primary-text) }
