.help { width: min(44rem, 100vw - 24px); max-width: none }
h2 { margin: 0 }
ol { display: grid; gap: 8px; margin-block: 14px; padding-left: 1.4em }
b { color: var(--amber) }
.legend { margin-top: 4px; --gap: 2px 18px }
.legend > span { display: flex; align-items: center; gap: 5px }
.help :global(dl.shortcuts) { display: block; columns: 16rem; column-gap: 36px }
p { margin: 14px 0 0 }
