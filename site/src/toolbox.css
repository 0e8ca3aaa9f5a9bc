.tools { display: grid; grid-template-columns: repeat(3, 1fr); gap: 0.3rem }

.tools button {
  display: grid;
  justify-items: center;
  justify-content: center;
  align-content: start;
  gap: 0.15rem;
  padding: 0.3rem 0.1rem;
  border: 2px solid transparent;
  border-radius: 10px;
  font-size: 0.8rem;
  line-height: 1.15;
  text-align: center;
}

.tools button:hover { background: var(--secondary) }
.tools button[aria-pressed=true] { border-color: var(--primary-text); background: var(--selected) }
.tools svg { width: 2.9rem; height: 2.6rem; border-radius: 8px; background: #ddd3e6 }

.actions { display: flex; align-items: center; gap: 0.15rem }
.actions p { flex: 1; line-height: 1.2 }

@media (max-width: 56rem) {
  .tools { grid-template-columns: repeat(6, minmax(0, 1fr)); gap: 0 }
  .tools button { font-size: 0.7rem }
  .tools svg { width: 2.3rem; height: 2.1rem }
}

@media (width < 20rem) {
  .tools { grid-template-columns: repeat(3, minmax(0, 1fr)) }
  .actions { flex-wrap: wrap; justify-content: end }
  .actions p { flex-basis: 100% }
}
