.stage {
  position: relative;
  width: 100%;
  aspect-ratio: 1;
  border-radius: 50%;
  user-select: none;
}

.corners { position: absolute; inset: 0 }

.stage[data-phase="engraving"] { cursor: crosshair; touch-action: none }

/* One finger scrolls the page, but a pinch is the loupe's. */
.corners.pinchable,
.stage:is([data-phase="flowing"], [data-phase="set"]):not(.magnified) { touch-action: pan-x pan-y }

.stage.magnified { overflow: clip; border-radius: 0; box-shadow: 0 0 0 1px var(--border); touch-action: none }
.stage.magnified[data-tool="look"] { cursor: grab }

.signet,
.face,
.stage :global(canvas) {
  position: absolute;
  inset: 0;
  width: 100%;
  height: 100%;
  pointer-events: none;
}

/* This is the side of the die, and its shadow on the bench. */
.face::before {
  content: "";
  position: absolute;
  inset: 6.2%;
  border-radius: 50%;
  box-shadow: 2px 5px 0 #4d3718, 10px 22px 36px 4px rgb(0 0 0 / 0.65);
}

.signet { transition: transform 0.35s ease-out, opacity 0.2s }

[data-phase="lifted"] .signet {
  transform: perspective(1200px) translate(-12%, -62%) rotateX(48deg) scale(1.25);
  opacity: 0;
  transition: transform 1.1s cubic-bezier(0.6, 0, 0.6, 1), opacity 0.4s 0.65s;
}

.stage :global(#seal) { filter: drop-shadow(5px 12px 12px rgb(0 0 0 / 0.6)) }

@media (prefers-reduced-motion: reduce) {
  .stage[data-phase] .signet { transition: none }
}

.cursor {
  position: absolute;
  width: calc(2.4% * var(--power));
  aspect-ratio: 1;
  translate: -50% -50%;
  border: 2px solid white;
  border-radius: 50%;
  box-shadow: 0 0 0 1px rgb(0 0 0 / 0.5);
  opacity: 0;
  pointer-events: none;
}

.cursor-narrow { width: calc(1.4% * var(--power)) }
.cursor-burnish { width: calc(5.2% * var(--power)) }
.cursor-burnish.close,
.cursor-look { width: calc(1.8% * var(--power)) }
.cursor.lowered { background: rgb(255 255 255 / 0.6); opacity: 1 }
.stage:focus-visible .cursor { opacity: 1 }

/* A finger can't hover, and so wouldn't otherwise see which cell it had read. */
.magnified .cursor-look.reading { opacity: 1 }

@media (hover: hover) {
  .stage:hover .cursor { opacity: 1 }
}
