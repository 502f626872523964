.inlay {
  display: grid;
  grid-template-rows: auto 1fr auto;
  gap: 8px;
  padding: 10px 16px 12px;
  border-top: 7px solid #c8321f;
  border-radius: 4px;
  background: var(--paper);
  box-shadow: 0 8px 18px #0009;
  color: var(--ink);
  scroll-margin-top: 8px;
  transition: background 0.6s, box-shadow 0.6s;
}

.finished { border-color: #22804d; background: #ffe9a6; box-shadow: 0 0 44px #ffc94d77 }
.row { justify-content: end }

dl { display: flex; gap: 0 6%; margin: 0; padding-bottom: 6px; border-bottom: 1px solid #2a1a1240 }
dl > div { display: block }
dt { color: #6b5540; font-size: 0.7rem; letter-spacing: 0.08em; text-transform: uppercase; white-space: nowrap }
dd { margin: 0; font: 800 1.3rem/1.2 var(--font-heading); white-space: nowrap }

p { margin: 0; color: var(--ballpoint); font: italic 1.05rem/1.25 var(--font-hand) }
p b { display: block; font-size: 1.5rem }

button { border: 1px solid var(--ink); background: none; color: var(--ink) }
button:hover { background: var(--ink); color: var(--paper) }

/* Where the card is narrow, this lets all five figures share a line. */
@media (max-width: 600px), (960px < width < 1200px) {
  dl { flex-wrap: wrap; column-gap: 3% }
  dl > div { flex: auto }
  dt { letter-spacing: 0; text-transform: none }
}

@media (max-width: 960px) {
  .inlay { grid-column: 1 / -1 }
  p { font-size: 0.95rem }
  p b { font-size: 1.15rem }
}

/* On a phone, the figures take one line, and the buttons go beside the words. */
@media (max-width: 600px) {
  .inlay {
    grid-template: auto 1fr / minmax(0, 1fr) auto;
    gap: 4px 0;
    padding: 4px 10px 6px;
    border-top-width: 5px;
  }

  dl { grid-column: 1 / -1; padding-bottom: 2px }
  dl > div { display: flex; align-items: baseline; gap: 3px }
  dd { font-size: 1rem }
  .finished p { font-size: 0.85rem }
  .row { display: grid; gap: 4px; margin-left: 8px }
}

/* The card keeps room for its longest words, so that the mat doesn't jump as they change. Beside each
   height is the most that those words were measured to need. When they change, set these heights to 0,
   and run this for some widths in each range, with and without a touch screen:

     stet eval site/src/helpers.tests 'tab = open_window(320, 800, has_touch_screen: true); load_wordiest_song(tab); tab.bounding_box(css("#card")).height'

   Over 960px the card is beside .intro, so skip any window in which that's the taller. The test of every
   width in staying_put.tests fails if the mat still jumps, and phone.tests if it's pushed too far down. */
.inlay { min-height: 204px } /* 191px at 1200 without touch */
@media (960px < width < 1024px) { .inlay { min-height: 248px } } /* 246px at 961 without touch */
@media (max-width: 960px) { .inlay { min-height: 192px } } /* 171px at 601 with touch */
@media (max-width: 600px) { .inlay { min-height: 128px } } /* 118px at 360 with touch */
@media (width < 360px) { .inlay { min-height: 134px } } /* 133px at 320 */
