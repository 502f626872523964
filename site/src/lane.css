.lane { height: var(--lane-height) }
.name { flex: 1; color: var(--take); font-weight: 700; white-space: nowrap }
.track { overflow-x: clip; overflow-clip-margin: 4px }

.scrap, .offcuts { position: absolute; inset-block: 5px }
.offcuts { opacity: 0.17 }
.scrap { box-shadow: 0 3px 6px #0008 }

/* A scrap that's off the tape lies flat and dull. */
.off .scrap { box-shadow: none }
.off .scrap :global(.strip) { filter: saturate(0.6) brightness(0.68) }
