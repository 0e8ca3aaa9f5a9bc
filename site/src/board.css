.board {
  display: block;
  width: 100%;
  max-height: max(28rem, 100dvh - 9.5rem);
  overflow: visible;
  text-anchor: middle;
  user-select: none;
  -webkit-user-select: none;
  -webkit-tap-highlight-color: transparent;
  touch-action: manipulation;
}

.scenery { pointer-events: none }

.ground polygon { stroke: #4a405a55; stroke-width: 1.5; stroke-linejoin: round; transition: fill 0.4s }
.ground text { font-size: 12px; font-weight: 600; fill: #34401f }

.shade-0 { fill: #a6b87a }
.shade-1 { fill: #b0bd80 }
.shade-2 { fill: #9db377 }
.shade-3 { fill: #b7bd85 }

/* The mist lifts from a hex once the player has made up their mind about it. */
.misty .shade-0 { fill: light-dark(#d9cfe3, #b3a9c6) }
.misty .shade-1 { fill: light-dark(#e0d7e7, #bab1cb) }
.misty .shade-2 { fill: light-dark(#d3cbe0, #ada5c2) }
.misty .shade-3 { fill: light-dark(#dfd1e1, #b8abc5) }
.misty text { fill: #453a59 }

.ground { cursor: pointer; outline: none }
.hinted polygon { stroke: #d98a00; stroke-width: 4; stroke-dasharray: 9 7 }
.ground:focus-visible polygon { stroke: #5b1f60; stroke-width: 5 }

@media (hover: hover) {
  .ground:hover polygon { stroke: #7a3f7d; stroke-width: 3 }
}

@media (max-width: 36rem) {
  .ground text { font-size: 16px }
}
