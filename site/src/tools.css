.tools {
  position: sticky;
  bottom: 8px;
  display: flex;
  flex-wrap: wrap;
  align-items: center;
  gap: 8px;
  padding: 8px;
  border-radius: 14px;
  background: #2c211a;
  box-shadow: 0 0 0 1px #ffffff1c, 0 4px 20px #000a;
}

.chosen {
  display: grid;
  width: 142px;
  margin: 0;
  padding: 4px 10px;
  border-radius: 8px;
  background: var(--take);
  color: var(--ink);
  line-height: 1.25;
}

.chosen small { color: inherit }
button[aria-pressed="true"] { background: var(--take); color: var(--ink) }
.history { display: flex; margin-left: auto }

@media (max-width: 760px) {
  .tools { bottom: 0; gap: 4px; padding: 6px; font-size: 0.75rem }
  .tools > button { flex: 1 1 30%; padding-inline: 4px }
  .chosen { flex: 1 1 26%; width: auto; padding: 2px 8px; white-space: nowrap }
  .stepper { flex: 1 1 30% }
  .stepper button { width: 30px; min-width: 0 }
  .history { flex: 1 1 100% }
  .history > :last-child { margin-left: auto }
}
