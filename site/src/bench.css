.bench {
  overflow-x: auto;
  border-radius: 14px;
  background: var(--mat);
  box-shadow: 0 0 0 1px #ffffff1c, 0 12px 30px #0008;
  isolation: isolate;
  user-select: none;
  -webkit-user-select: none;
}

.mat {
  --margin: 158px;
  --right-margin: 18px;
  --lane-height: 54px;
  position: relative;
  min-width: calc(var(--margin) + var(--beats) * 13px);
  padding: 10px var(--right-margin) 12px 0;
}

.mat.crowded { --lane-height: 42px }

.tape { height: 60px }
.tape h2 { margin: 0; font: italic 700 1.2rem/1.1 var(--font-hand) }
.tape .track { background: #0b1512; box-shadow: 0 0 0 3px #0b1512, 0 0 0 4px #ffffff30 }

/* A piece of splicing tape, across the cut. */
.splice {
  position: absolute;
  z-index: 1;
  inset-block: -5px;
  width: 13px;
  background: linear-gradient(90deg, #fff9 6px, var(--ink) 6px 7px, #fff9 7px);
  box-shadow: 0 1px 3px #0007;
  transform: translateX(-50%) skewX(-6deg);
}

@media (max-width: 760px) {
  .mat { --margin: 92px; --right-margin: 10px }
}
