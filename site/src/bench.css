.bench {
  overflow-x: auto;
  border-radius: 14px;
  background: var(--mat);
  box-shadow: 0 0 0 1px #ffffff1c, 0 12px 30px #0008;
  isolation: isolate;
  user-select: none;
  -webkit-user-select: none;
}

.mat {
  --margin: 158px;
  --right-margin: 18px;
  --lane-height: 54px;
  position: relative;
  min-width: calc(var(--margin) + var(--right-margin) + var(--beats) * 8px);
  padding: 10px var(--right-margin) 12px 0;
}

.mat.crowded { --lane-height: 42px }

.tape { height: 60px }
/* This hides the ends of the splices and the highlight that scroll under it. */
.tape .margin { box-shadow: 0 -8px var(--mat), 0 6px var(--mat) }
.tape button { width: 100%; height: 48px; padding-inline: 4px; font-weight: 700 }
.tape button :global(svg) { fill: currentColor }
.blank { margin-right: 18px; color: #7f978d; font: italic 1.3rem var(--font-hand) }

.tape .track {
  display: grid;
  place-items: center end;
  background: #0b1512;
  box-shadow: 0 0 0 3px #0b1512, 0 0 0 4px #ffffff30;
  cursor: pointer;
}

.finished .track { box-shadow: 0 0 0 3px #ffe9a6, 0 0 30px #ffc94d; transition: box-shadow 0.6s }

/* A piece of splicing tape, across the cut. */
.splice {
  position: absolute;
  z-index: 1;
  inset-block: -5px;
  width: 13px;
  background: linear-gradient(90deg, #fff9 6px, var(--ink) 6px 7px, #fff9 7px);
  box-shadow: 0 1px 3px #0007;
  transform: translateX(-50%) skewX(-6deg);
}

/* The highlight is a frame around its stretch. It lies under the splices, and stands out beyond their
   ends so that it shows even on a single beat between two of them. --above and --below are how far it
   reaches from the tape, scissors and all. They come from viewport.stet, which scrolls to show it. */
.stretch {
  --frame-above: 10px;
  --frame-thickness: 7px;
  position: absolute;
  inset-block: calc(-1 * var(--frame-above)) calc(-1 * var(--below));
  border: solid;
  border-width: var(--frame-thickness) 3px;
  border-image: repeating-linear-gradient(-45deg, #fff 0 4px, #000 4px 7px) 7 3;
  pointer-events: none;
}

/* The scissors are placed from the inside of the frame. */
.stretch :global(svg) {
  position: absolute;
  top: calc(var(--frame-above) - var(--frame-thickness) - var(--above));
  left: min(50%, 6px);
  width: 18px;
  height: 18px;
  padding: 2px;
  border-radius: 4px;
  background: #fff;
  color: #000;
  translate: -50%;
}

.ruler { margin-bottom: 8px }
.ruler, .caption { white-space: nowrap; color: #b5cbc2; font-size: 0.78rem }
.bars, .marks { display: grid; grid-auto-flow: column; grid-auto-columns: minmax(0, 1fr) }
.bars button { padding: 3px 6px; border-left: 1px solid #fff5; border-radius: 0; text-align: left }
.bars button:hover { background: #fff2 }

.marks { height: 32px; padding-top: 4px; align-items: center }
.mark { display: grid; justify-items: center; color: var(--bad) }
.mark.right { color: var(--good) }
.mark :global(svg) { width: 100%; max-width: 14px; height: 14px; stroke-width: 3.2 }

.over-tracks {
  position: absolute;
  z-index: 3;
  inset: 10px var(--right-margin) 12px var(--margin);
  pointer-events: none;
}

.playhead { position: absolute; inset-block: 0; background: #fff2 }

.playhead::after {
  content: "";
  position: absolute;
  inset: 0;
  border-left: 2px solid #fff;
  animation: sweep var(--beat) linear forwards;
}

@keyframes sweep { to { translate: 100% } }

@media (max-width: 760px) {
  .mat { --margin: 102px; --right-margin: 10px }
  .tape button { flex-direction: column; gap: 0 }
}

@media (max-width: 600px) {
  .mat { --lane-height: 46px }
  .ruler { margin-bottom: 6px }
  .tape { height: 50px }
  .marks { height: 26px }
}
