path { stroke-linecap: round; stroke-linejoin: round }

.turbine { fill: white; stroke: #3b4454; stroke-width: 1.2 }
.shadow { fill: #0003; stroke: none }
.rotor { animation: turn linear infinite }
.stopped .rotor { animation-name: none }

/* It sinks until its hub is in the middle of the hex, which leaves room for the wyvern on top. */
.turbine.stopped { fill: #d9dbe0; scale: 0.66; transform-origin: 0 23px }

.pencil { fill: none; stroke: #474256; stroke-width: 2.2; stroke-dasharray: 4 4 }
.sketched-turbine { fill: none; stroke: white; stroke-width: 5 }

.grass { fill: none; stroke: #55702f; stroke-width: 2 }
.heather { stroke: #96529c; stroke-width: 5; stroke-dasharray: 0 4.2 }
.fleece { fill: #f4eedd; stroke: #7d7866 }
.face { fill: var(--peat) }
.legs { stroke: var(--peat); stroke-width: 2.5 }

.wyvern { stroke: #4f1216; stroke-width: 1.6 }
.hide { fill: var(--wyvern) }
.belly { fill: #f3c57c; stroke: none }
.horn { fill: #f8ead0 }
.eye { fill: var(--power); stroke-width: 0.8 }
.mouth { fill: none; stroke-width: 1.3 }
.claws { fill: none; stroke-width: 3.2 }
.wing { fill: #e2683f; transform-origin: 3px -25px; animation: stretch 3s ease-in-out infinite alternate }
.wing.far { fill: #96302b }
.flying .wing { animation: flap 0.55s ease-in-out infinite alternate }

.wing-note { fill: #fff4e8; stroke: var(--wyvern); stroke-width: 1.6 }
.wing-note.ruled-out { fill: none; stroke: #8a8296; stroke-width: 1.4; scale: 0.8 }
.strike { stroke: #5a5266; stroke-width: 2 }

/* Inside an SVG, Chromium animates `transform` off the main thread, but not `rotate`. */
@keyframes turn { to { transform: rotate(360deg) } }
@keyframes stretch { to { transform: rotate(7deg) } }
@keyframes flap { to { transform: rotate(24deg) scaleY(0.6) } }

@media (prefers-reduced-motion: reduce) {
  .rotor, .wing, .flying .wing { animation-name: none }
}
