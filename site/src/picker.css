/* The star's room is always kept, so that winning it can't move an arrow or wrap the row. */
.number { position: relative; margin-right: 18px; text-align: center }
.star { position: absolute; top: calc(50% - 7px); left: calc(100% + 3px); color: #ffc94d }
.star :global(svg) { display: block; width: 14px; height: 14px; fill: currentColor }

/* On a phone that room comes out of the lengths' buttons, so that the row still fits on one line. */
@media (max-width: 600px) {
  .segmented button { padding-inline: 7px }
}

@media (max-width: 374px) {
  .segmented button { padding-inline: 4px }
}
