.lane { height: var(--lane-height) }
.name { flex: 1; color: var(--take); font-weight: 700; white-space: nowrap; cursor: pointer }
.name input:checked { border-color: var(--take); background-color: var(--take) }
.track { overflow: clip; overflow-clip-margin: 5px }

.listen { flex: none; border: 1px solid var(--take); border-radius: 50%; background: none; color: var(--take) }
.listen:hover, .listen[aria-pressed="true"] { background: var(--take); color: var(--ink) }
.listen :global(svg) { fill: currentColor; scale: 0.8 }

.scrap, .offcuts { position: absolute; inset-block: 5px }
.offcuts { opacity: 0.17 }

/* Each kept beat has a column, for .covered to lie in. */
.scrap {
  display: grid;
  grid-template-columns: repeat(var(--kept), 1fr);
  box-shadow: 0 3px 6px #0008;
  cursor: grab;
  touch-action: pan-y;
}

.scrap:active { cursor: grabbing }
.selected .track { background-color: #ffffff0e }
.selected .scrap { outline: 2px solid var(--paper); outline-offset: 1px }

/* A scrap that's off the tape lies flat and dull. */
.off .scrap { box-shadow: none }
.off .scrap :global(.strip) { filter: saturate(0.6) brightness(0.68) }

/* The beats that lie under another scrap are in its shadow. */
.covered { z-index: 1; background: linear-gradient(#0008, #0003) }

/* A grip reaches outside its scrap, so that even a single beat can be taken by an end. */
.grip {
  --outside: 8px;
  position: absolute;
  z-index: 2;
  inset-block: 0;
  width: calc(var(--outside) + min(12px, 25%));
  cursor: ew-resize;
}

.grip.first { left: calc(-1 * var(--outside)) }
.grip.last { right: calc(-1 * var(--outside)); scale: -1 1 }

.grip::after {
  content: "";
  position: absolute;
  inset: 22% auto 22% calc(var(--outside) - 3px);
  width: 7px;
  border-radius: 3px;
  background: var(--paper);
  box-shadow: 0 0 0 1px var(--ink);
  opacity: 0;
}

.selected .grip::after, .scrap:hover .grip::after { opacity: 1 }

@media (pointer: coarse) {
  .grip { --outside: 20px }
}
