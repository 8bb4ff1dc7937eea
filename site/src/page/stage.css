canvas { position: absolute; inset: 0; width: 100%; height: 100%; touch-action: none; cursor: crosshair; }
canvas.looking { cursor: grab; }
canvas:focus-visible { outline-offset: -3px; }

.brush {
  position: absolute;
  aspect-ratio: 1;
  translate: -50% -50%;
  border: 2px solid white;
  border-radius: 50%;
  box-shadow: 0 0 0 1px #0006, inset 0 0 0 1px #0006;
  pointer-events: none;
}

.aim { display: none; border-style: dashed; }
canvas:focus-visible ~ .aim { display: block; }

.zoom { position: absolute; right: 0.25rem; bottom: 0.25rem; width: 10rem; }

/* The toolbar needs the whole width. */
@media (max-width: 960px) {
  .zoom { bottom: 16rem; }
}

/* A short phone has room for one row above the toolbar. Upright they're over it, and sideways in it. */
@media (max-width: 540px) and (max-height: 624px) {
  .zoom { bottom: 11rem; }
}

@media (min-width: 541px) and (max-height: 480px) {
  .zoom { bottom: 3.5rem; }
}
