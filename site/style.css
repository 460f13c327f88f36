@import "stet/look";

@palette { color: #35599c; gray: warm }

:root {
  --font-sans: "Iowan Old Style", "Palatino Linotype", Palatino, Georgia, serif;
  --font-heading: var(--font-sans);
  --font-size: 16px;
  --radius: 10px;
}

body { background: #f6efe2 url(/felt.svg) }

/* The sheet is as large as it can be while all of it shows. */
.desk {
  display: grid;
  grid-template: "title book" auto "box book" 1fr "box files" auto / 14rem minmax(0, max(30rem, (100dvh - 9.5rem) * 1.6));
  gap: 1.2rem 1.6rem;
  justify-content: center;
  padding: 1.5rem;
  background: none;
  color: #2c3350;
}

.heading { grid-area: title }
.notice { margin: 0.9rem 0 0; font-size: 0.9rem }

h1 { margin: 0; font-size: 2.3rem; line-height: 1.1; color: #2b4a86 }
h1 small { font-size: 0.5em; font-style: italic; font-weight: 400 }
h1 span { display: inline-block; padding-bottom: 0.4rem; border-bottom: 2px dashed #8e99b3; font-size: 0.66em }

.book { grid-area: book }

.leaf {
  position: relative;
  border: 0.55rem solid #fffdf8;
  border-radius: 6px;
  box-shadow: 0 1px 2px #4a3a1a40, 0 12px 28px -10px #4a3a1a70;
}

/* The grain would tint artwork. */
.leaf:not(.with-artwork)::after { content: ""; position: absolute; inset: 0; background: url(/felt.svg); pointer-events: none }

.footnote { display: flex; flex-wrap: wrap; justify-content: space-between; gap: 0.1rem 1.5rem; margin-top: 0.8rem }
.hint { margin: 0; font-style: italic }
.tally { display: flex; gap: 1rem; margin: 0; padding: 0; list-style: none; color: #595d70; font-variant-numeric: tabular-nums }
.tally li { margin: 0 }

@media (min-width: 801px) {
  body { display: grid; align-content: center; min-height: 100dvh }

  /* A grid item that was sticky itself would slide out of its area, and over the file buttons. */
  .spread { position: sticky; top: 1rem }

  /* If a longer hint wrapped and moved the sheet, it would move under the pointer. */
  .footnote { align-content: start; height: 2lh }

  /* A message about a file shouldn't cover the button to try another with. */
  .toasts { --toasts-inset: auto 1rem 6rem auto }
}

@media (max-width: 800px) {
  .desk { grid-template: "title" "book" "box" "files" / minmax(0, 1fr); gap: 0.9rem; padding: 0.9rem }
  h1 { font-size: 1.75rem }
  .leaf { margin-inline: -0.9rem; border-width: 0.3rem 0; border-radius: 0 }

  /* A hint may take one line or two, and the controls below it shouldn't jump. */
  .hint { flex-basis: 100%; min-height: 2lh }
}

/* A finger on the sheet draws, so there has to be room to scroll by. An upright screen has that above
   or below the sheet, and a sideways one has it at each side. */
@media (max-width: 800px) and (orientation: landscape) {
  .leaf {
    max-width: min(100vw - 2 * 48px, (100svh - 1rem) * 1.6);
    margin-inline: auto;
    border-width: 0.3rem;
    border-radius: 6px;
  }
}
