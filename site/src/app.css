header, main { max-width: 78rem; margin-inline: auto; padding: 0.5rem clamp(0.5rem, 2vw, 1.5rem) }

header { display: flex; flex-wrap: wrap; align-items: center; gap: 0.4rem }
h1 { margin: 0 auto 0 0; font-size: clamp(1.15rem, 3.6vw, 1.9rem) }
h1 i { font-weight: 400; color: var(--primary-text) }

.waiting { display: flex; align-items: center; justify-content: center; gap: 0.6rem; min-height: 60dvh }

main { display: grid; grid-template-columns: minmax(0, 1fr) 26rem; gap: 0.5rem 1.5rem; align-items: start }
aside { display: grid; grid-template-columns: minmax(0, 1fr); gap: 0.7rem }
.moor { container-type: inline-size }

/* A long list of ways scrolls past the moor, if the window has room for all of it. Then no button
   is needed to go back and forth. viewport.stet tells that from the moor's position. */
@media (width > 56rem) and (height >= 34rem) {
  .moor { position: sticky; top: 0.5rem }
  main :global(.back) { display: none }
}

@media (max-width: 56rem) {
  main { grid-template-columns: minmax(0, 1fr) }
}
