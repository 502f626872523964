.inlay {
  display: grid;
  grid-template-rows: auto 1fr auto;
  gap: 8px;
  /* There's room for the longest message, so that the mat doesn't jump as it changes. */
  min-height: 204px;
  padding: 10px 16px 12px;
  border-top: 7px solid #c8321f;
  border-radius: 4px;
  background: var(--paper);
  box-shadow: 0 8px 18px #0009;
  color: var(--ink);
  scroll-margin-top: 8px;
  transition: background 0.6s, box-shadow 0.6s;
}

.finished { border-color: #22804d; background: #ffe9a6; box-shadow: 0 0 44px #ffc94d77 }
.row { justify-content: end }

dl { display: flex; gap: 0 6%; margin: 0; padding-bottom: 6px; border-bottom: 1px solid #2a1a1240 }
dl > div { display: block }
dt { color: #6b5540; font-size: 0.7rem; letter-spacing: 0.08em; text-transform: uppercase; white-space: nowrap }
dd { margin: 0; font: 800 1.3rem/1.2 var(--font-heading); white-space: nowrap }

p { margin: 0; color: #22357f; font: italic 1.05rem/1.25 var(--font-hand) }
p b { display: block; font-size: 1.5rem }

button { border: 1px solid var(--ink); background: none; color: var(--ink) }
button:hover { background: var(--ink); color: var(--paper) }

/* Where the card is narrow, this lets all five figures share a line. */
@media (max-width: 600px), (960px < width < 1200px) {
  dl { flex-wrap: wrap; column-gap: 3% }
  dl > div { flex: auto }
  dt { letter-spacing: 0; text-transform: none }
}

/* Here the card's buttons can take two lines. */
@media (960px < width < 1024px) {
  .inlay { min-height: 248px }
}

@media (max-width: 960px) {
  .inlay { grid-column: 1 / -1; min-height: 192px }
  p { font-size: 0.95rem }
  p b { font-size: 1.15rem }
}

/* On a phone, the figures take one line, and the buttons go beside the words. */
@media (max-width: 600px) {
  .inlay {
    grid-template: auto 1fr / minmax(0, 1fr) auto;
    gap: 4px 0;
    min-height: 128px;
    padding: 4px 10px 6px;
    border-top-width: 5px;
  }

  dl { grid-column: 1 / -1; padding-bottom: 2px }
  dl > div { display: flex; align-items: baseline; gap: 3px }
  dd { font-size: 1rem }
  .finished p { font-size: 0.85rem }
  .row { display: grid; gap: 4px; margin-left: 8px }
}

@media (width < 360px) {
  .inlay { min-height: 134px }
}
