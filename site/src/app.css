.with-notes { --melody-display: inline; --waveform-opacity: 0.13 }

.top {
  display: grid;
  grid-template-columns: minmax(0, 1fr) minmax(220px, 320px) minmax(0, 1fr);
  align-items: center;
  gap: 14px clamp(16px, 3vw, 40px);
}

.intro { display: grid; gap: 10px; justify-items: start }
.intro p { margin: 0; color: #d8c7ab }

h1 {
  margin: 0;
  font: 800 clamp(1.6rem, 2.7vw, 2.3rem)/1.05 var(--font-heading);
  letter-spacing: -0.02em;
}

h1 span { color: var(--amber) }

@media (max-width: 960px) {
  .top { grid-template-columns: minmax(0, 1fr) minmax(130px, 36%) }
}

/* On a phone, the words sit beside the cassette, and everything else has the full width. It's all kept
   short, to leave room for the tape and four lanes. */
@media (max-width: 600px) {
  .top {
    grid-template-columns: minmax(0, 1fr) 30%;
    gap: 5px 10px;
    margin-block: -10px -6px;
    font-size: 0.85rem;
  }

  h1 { font-size: 1.3rem }
  .intro { display: contents }
  .intro p { font-size: 0.8rem; line-height: 1.25 }
  .intro > :global(.row) { grid-column: 1 / -1 }
  .top > :global(.cassette) { grid-area: 1 / 2 / span 2 }
}
