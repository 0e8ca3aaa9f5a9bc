.finish { grid-template-columns: 5.5rem 1fr; align-items: center; border: 2px solid var(--power) }
.finish svg { grid-row: span 2 }
.finish h2 { margin-bottom: 0.25rem; font-size: 1.5rem }

@media (width < 20rem) {
  .finish { grid-template-columns: minmax(0, 1fr) }
  .finish svg { grid-row: auto; width: 5.5rem }
}
