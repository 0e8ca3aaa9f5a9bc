.arrow { display: inline-block; flex: none; width: 1.3em; height: 1.3em; fill: currentColor }

.vane circle { fill: var(--paper); stroke: var(--border); stroke-width: 2 }
.vane path { fill: var(--primary-text); transition: rotate 0.5s }
.vane text { font: italic 16px var(--font-heading); fill: var(--foreground) }

.wake { fill: #23365e26; stroke: #fff9; stroke-dasharray: 2 5; stroke-linecap: round; stroke-width: 1.5 }

.gusts path {
  fill: none;
  stroke: #fff8;
  stroke-width: 2;
  stroke-linecap: round;
  animation: gust 5.4s linear infinite;
}

@keyframes gust {
  from { transform: translateY(calc(-1 * var(--reach))); opacity: 0 }
  10%, 70% { opacity: 1 }
  80%, to { transform: translateY(var(--reach)); opacity: 0 }
}

@media (prefers-reduced-motion: reduce) {
  .gusts { display: none }
  .vane path { transition: none }
}
