.cassette { position: relative }
.cassette > svg { display: block; width: 100%; rotate: -2deg; filter: drop-shadow(0 10px 14px #000a) }

.case { fill: #33302f; stroke: #5a5552; stroke-width: 1.5 }
.sticker { fill: var(--paper) }
.stripe { fill: var(--take) }
.rule { stroke: #2a1a1240 }
.window { fill: #a9a29755 }
.hole { fill: #100c0a }
.spool { fill: #5d3319; stroke: #2a1508; transition: r 0.5s linear }

text { fill: var(--ink); text-anchor: middle }
.title { fill: var(--ballpoint); font: italic 700 24px var(--font-hand) }
.band { font-size: 10px; letter-spacing: 0.14em; text-transform: uppercase }
.side { font: 800 22px var(--font-heading) }

.rim { fill: #100c0a; stroke: var(--paper); stroke-width: 6 }
.teeth { fill: none; stroke: var(--paper); stroke-width: 6; stroke-dasharray: 1 2 }
.hub { transform-box: fill-box; transform-origin: center }

@media (prefers-reduced-motion: no-preference) {
  .hub { animation: wind 2.2s linear infinite paused }
  .running .hub { animation-play-state: running }
  .patter { animation: jabber 0.14s ease-in-out infinite alternate }
}

.patter {
  position: absolute;
  inset: auto 0 4px;
  width: fit-content;
  margin: 0 auto;
  padding: 8px 14px;
  border-radius: 18px 18px 18px 0;
  background: #c8321f;
  box-shadow: 0 4px 12px #000a;
  color: #fff;
  font: italic 700 1rem/1.2 var(--font-hand);
}

@keyframes wind { to { rotate: -360deg } }
@keyframes jabber { from { rotate: -1deg } to { rotate: 1deg; scale: 1.03 } }

@media (max-width: 600px) {
  .patter { padding: 4px 8px; font-size: 0.75rem }
}
