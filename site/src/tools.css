.tools {
  --between: 8px;
  --hint-height: 20px;
  position: sticky;
  bottom: var(--below-tools);
  display: flex;
  flex-wrap: wrap;
  align-items: center;
  gap: var(--between);
  padding: 8px;
  border-radius: 14px;
  background: #2c211a;
  box-shadow: 0 0 0 1px #ffffff1c, 0 4px 20px #000a;
}

.chosen {
  display: grid;
  width: 142px;
  margin: 0;
  padding: 4px 10px;
  border-radius: 8px;
  background: var(--take);
  color: var(--ink);
  line-height: 1.25;
}

.chosen small { color: inherit }
button[aria-pressed="true"] { background: var(--take); color: var(--ink) }
.history { display: flex; justify-content: end; gap: 4px; margin-left: auto }
span.ask { visibility: hidden }

/* An empty hint takes no room, but stays on the page so that a screen reader hears it fill. */
.hint { position: absolute; margin: 0 }

/* The tools grow upward to hold a hint, so that no button moves from under the pointer. */
.with-hint { margin-top: calc(-1 * (var(--hint-height) + var(--between))) }

.with-hint .hint {
  position: static;
  flex-basis: 100%;
  padding-inline: 10px;
  border-radius: 6px;
  background: var(--paper);
  color: var(--ballpoint);
  font: italic min(1rem, 4vw)/var(--hint-height) var(--font-hand);
}

@media (max-width: 760px) {
  .tools { --between: 4px; padding: 6px; font-size: 0.75rem }
  .tools > button { flex: 1 1 30%; padding-inline: 4px }
  .chosen { flex: 1 1 26%; width: auto; padding: 2px 4px }
  .stepper { flex: 1 1 30% }
  .stepper button { width: 30px; min-width: 0 }
  .history { flex: 1 1 100% }
  .ask { margin-right: auto }
  .history > :last-child { margin-left: 12% }
}
