#sheet {
  display: block;
  width: 100%;
  cursor: crosshair;
  touch-action: none;
  -webkit-user-select: none;
  user-select: none;
}

#sheet.zoomed { touch-action: pinch-zoom }
#sheet.with-move { cursor: default }
#sheet.with-rub_out, #sheet.with-rub_out .cloud-handle { cursor: cell }
#sheet.carrying, #sheet.carrying .handle { cursor: grabbing }

.underlay { position: absolute; inset: 0; background: #b9b6b0; will-change: transform }
.underlay + #sheet { position: relative; will-change: transform }
.paper { position: absolute; background: white }
.paper img { display: block; width: 100%; height: 100%; border-radius: 0 }
.veil { fill: #1d2440; fill-opacity: 0.35 }

.pencil, .pencil-edge {
  fill: none;
  stroke: #fffdf5;
  stroke-width: 16;
  stroke-linecap: round;
  stroke-linejoin: round;
}

/* Artwork may be as pale as the pencil, or as dark as the ring that shows the focus. */
.pencil-edge { stroke: #1d2440; stroke-width: 26 }
.underlay + #sheet .handle:focus-visible { filter: drop-shadow(0 0 8px white) }

.handle {
  fill: transparent;
  stroke-width: 12;
  outline: none;
  cursor: grab;
}

.sun-handle.lost { fill: #ffd24d55; stroke: #e8a02a }
.handle:focus-visible { stroke: #1d2440; stroke-width: 16 }

.fading { animation: fade 600ms ease-in forwards }
@keyframes fade { to { opacity: 0 } }

.needle { fill: #eef1f8; stroke: #5a6483; stroke-width: 5; stroke-linejoin: round }
.needle .slack { fill: none; stroke: #f4f6fb; stroke-width: 9 }

.thread, .thread-edge { fill: none; stroke-linecap: round; stroke-linejoin: round }
.thread { stroke: #f1f4fa; stroke-width: 9 }
.thread-edge { stroke: #66708f; stroke-width: 16 }

.glass { transition: scale 120ms }
.bead:hover .glass { scale: 1.35 }
