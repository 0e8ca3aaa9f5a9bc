.board {
  display: block;
  width: 100%;
  max-height: max(28rem, 100dvh - 9.5rem);
  overflow: visible;
  text-anchor: middle;
  user-select: none;
  -webkit-user-select: none;
  -webkit-tap-highlight-color: transparent;
  touch-action: manipulation;
}

.scenery { pointer-events: none }

.ground polygon { stroke: #4d5a3655; stroke-width: 1.5; stroke-linejoin: round }
.ground text { font-size: 12px; font-weight: 600; fill: #34401f }

.shade-0 { fill: #a6b87a }
.shade-1 { fill: #b0bd80 }
.shade-2 { fill: #9db377 }
.shade-3 { fill: #b7bd85 }
