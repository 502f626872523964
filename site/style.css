@import "stet/look";

@palette { color: #f59a3c; gray: warm }

:root {
  --paper: #f7ecd4;
  --ink: #2a1a12;
  --ballpoint: #22357f;
  --amber: #f4b04f;
  --mat: #193730;
  --good: #7fe0a0;
  --bad: #ff8573;
  --font-hand: Georgia, "Liberation Serif", serif;
  --font-heading: Futura, "Avenir Next", "Century Gothic", "Liberation Sans", sans-serif;
}

/* A desk at night, under one lamp. */
body {
  min-height: 100dvh;
  background: radial-gradient(1100px 520px at 50% 0, #4d321f, #0000) no-repeat #1a130f;
}

/* This keeps whatever Tab reaches clear of the tools, and leaves the page still for a tool itself.
   It's the height of .tools on a phone while a hint is showing, which is up to 180px, and 10px to spare.
   With a touch screen under 360px wide they're taller than this, which README.md gives as a limit. */
main :not(.tools, .tools *) { scroll-margin-bottom: 190px }

main {
  /* The page ends as far below the tools as the window does, so that they don't rise at its end. */
  --below-tools: 8px;
  display: grid;
  grid-template-columns: minmax(0, 1fr);
  gap: 14px;
  max-width: 1400px;
  margin-inline: auto;
  padding: 18px clamp(10px, 2.5vw, 32px) var(--below-tools);
  background: none;
  color: var(--paper);
}

@media (max-width: 760px) {
  main { --below-tools: 0px }
}

.take-1 { --take: var(--amber) }
.take-2 { --take: #f28a76 }
.take-3 { --take: #7cc9e6 }
.take-4 { --take: #c6d96c }
.take-5 { --take: #d0a4ee }

/* Each row of the mat is a margin, which stays put as the mat scrolls, and a track ruled in beats. */
.lane { display: grid; grid-template-columns: var(--margin) minmax(0, 1fr) }

.margin {
  position: sticky;
  left: 0;
  z-index: 4;
  display: flex;
  align-items: center;
  gap: 6px;
  width: calc(var(--margin) - 5px);
  padding-inline: clamp(6px, 1.2vw, 16px) 4px;
  background: var(--mat);
}

.track {
  position: relative;
  background:
    linear-gradient(90deg, #ffffff24 1px, #0000 0) 0 0 / calc(400% / var(--beats)),
    linear-gradient(90deg, #ffffff10 1px, #0000 0) 0 0 / calc(100% / var(--beats));
}

.stepper {
  display: flex;
  align-items: center;
  justify-content: space-between;
  border-radius: var(--radius);
  background: #0005;
  white-space: nowrap;
}

/* Words with numbers in them take the room of their widest, so that no button moves as they change. */
[data-widest] { font-variant-numeric: tabular-nums; white-space: nowrap }
[data-widest]::after { content: attr(data-widest); display: block; height: 0; visibility: hidden }
