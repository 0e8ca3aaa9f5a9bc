.cable, .meter { --wire: var(--numbered) }
.lettered { --wire: var(--lettered) }

.cable { fill: var(--wire); opacity: 0.5 }
.cable line { stroke: var(--wire); stroke-width: 2.5 }

.dial { fill: #fffcf5; stroke: var(--wire); stroke-width: 3 }
.reading { font-size: 23px; font-weight: 700; fill: var(--peat) }
.tag rect { fill: var(--wire) }
.tag text { font-size: 15px; font-weight: 700; fill: white }
.gap { font-size: 11px; fill: #554e60 }
.met .dial { fill: var(--met) }
.over .dial { fill: var(--over) }

.meter { cursor: pointer }
.cable.chosen { opacity: 1; filter: drop-shadow(0 0 5px var(--power)) }
.chosen :is(line, .dial) { stroke-width: 6; stroke-linecap: round }

/* The drawing shrinks on a phone, so its lettering has to grow. */
@media (max-width: 36rem) {
  .reading { font-size: 27px }
  .tag text { font-size: 20px; translate: 0 1.5px }
}
