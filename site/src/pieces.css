.output circle { fill: var(--power); stroke: #7a5a10; stroke-width: 1.2 }
.output text { font-size: 16px; font-weight: 700; fill: var(--peat); text-anchor: middle }
.nothing circle { fill: #5a5266; stroke: none }
.nothing text { fill: white }

.roost { transition: translate 0.7s ease-in-out, scale 0.7s ease-in-out }

/* It turns round as it lands, to keep its tail off the turbine's output. */
.roost.perched { scale: -0.5 0.5 }

@media (prefers-reduced-motion: reduce) {
  .roost { transition: none }
}
