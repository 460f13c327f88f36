.sewing-box {
  grid-area: box;
  display: grid;
  grid-template-columns: repeat(auto-fit, minmax(14rem, 1fr));
  gap: 1.1rem;
  align-content: start;
}

fieldset {
  display: grid;
  grid-template-columns: repeat(3, 1fr);
  gap: 0.4rem;
  margin: 0;
  padding: 0;
  border: 0;
}

legend { margin: 0 0 0.35rem; padding: 0; font-size: 0.9rem; font-weight: 600 }

.tile {
  display: grid;
  justify-items: center;
  gap: 0.2rem;
  height: auto;
  margin: 0;
  padding: 0.65rem 0 0.55rem;
  border: 1px solid #d9cdb6;
  background: #fffdf8;
  color: inherit;
  font-size: 0.85rem;
}

.tile.strip { display: flex; grid-column: 1 / -1; gap: 0.5rem; padding: 0.4rem }
.tile:enabled:hover { border-color: var(--primary) }
.tile:disabled { opacity: 0.45 }

.tile :global(svg) { width: 1.4rem; height: 1.4rem }
.tile circle { fill: none; stroke: currentColor; stroke-width: 42 }

/* The chosen tile is a patch of felt, with a seam just inside its edge. */
.tile[aria-pressed="true"] { background: var(--primary); border-color: var(--primary); color: white }
.tile[aria-pressed="true"]:not(:focus-visible) { outline: 1.5px dashed #ffffffa0; outline-offset: -5px }

.finishing { display: grid; gap: 0.7rem }
.finishing > * { margin: 0 }
.story { font-size: 0.9rem; font-weight: 600 }

.story textarea {
  min-height: 0;
  border-color: #b9ab90;
  background: #fffdf8;
  color: inherit;
  font-style: italic;
  font-weight: 400;
  resize: none;
}

.files { grid-area: files; justify-content: space-between }
.files, .files > div { display: flex; flex-wrap: wrap; gap: 0.4rem }
.files :global(button) { flex: auto; gap: 0.4rem; height: auto; margin: 0; padding: 0.4rem 0.7rem; font-size: 0.85rem; white-space: nowrap }
.files :global(button:not(.primary)) { border: 1px solid #d9cdb6; background: #fffdf8; color: inherit }
.files :global(button:not(.primary):enabled:hover) { border-color: var(--primary) }
.files button:disabled { opacity: 0.45 }

@media (min-width: 801px) {
  .files { margin-top: -1rem }
}

@media (max-width: 800px) {
  .files > div { flex: auto }
}
