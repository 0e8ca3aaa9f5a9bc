.asked-ways { display: grid; gap: 0.6rem; scroll-margin: 0.8rem }
.compare { display: flex; flex-wrap: wrap; align-items: center; gap: 0.3rem; font-size: 0.85rem }
.compare button { padding-inline: 0.5rem }
.compare button[aria-pressed=true] { background: var(--selected); box-shadow: 0 0 0 2px var(--primary-text) }
