/* The star takes no room, so that winning it can't wrap the row and push the mat down. */
.number { position: relative }
.star { position: absolute; top: -5px; left: 100%; color: #ffc94d; pointer-events: none }
.star :global(svg) { display: block; width: 14px; height: 14px; fill: currentColor }
