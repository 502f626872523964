.strip { position: absolute; inset: 0; display: flex; pointer-events: none }
svg { position: absolute; inset: 0; width: 100%; height: 100% }

.run {
  display: flex;
  flex-basis: 0;
  min-width: 0;
  align-items: center;
  justify-content: center;
  background: linear-gradient(#fff4, #fff0 35%, #0000 70%, #0003), var(--take);
}

.run.take-0 { background: none }

.run.chatter {
  background: repeating-linear-gradient(-55deg, #0000 0 4px, #2a140a66 4px 6px), var(--take);
}

.chatter span {
  z-index: 1;
  padding: 2px 3px;
  border-radius: 7px 7px 7px 0;
  background: var(--paper);
  color: var(--ink);
  font: italic 700 10px/1 var(--font-hand);
  rotate: -7deg;
}

.waveform { fill: var(--ink); opacity: var(--waveform-opacity, 0.72) }

.melody {
  display: var(--melody-display, none);
  stroke: var(--ink);
  stroke-width: 8;
}

@media (max-width: 760px) {
  .chatter span { padding: 1px; font-size: 8px }
}
