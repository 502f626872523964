.tools {
  position: sticky;
  bottom: 8px;
  display: flex;
  flex-wrap: wrap;
  align-items: center;
  gap: 8px;
  padding: 8px;
  border-radius: 14px;
  background: #2c211a;
  box-shadow: 0 0 0 1px #ffffff1c, 0 4px 20px #000a;
}

.chosen {
  display: grid;
  width: 142px;
  margin: 0;
  padding: 4px 10px;
  border-radius: 8px;
  background: var(--take);
  color: var(--ink);
  line-height: 1.25;
}

.chosen small { color: inherit }
button[aria-pressed="true"] { background: var(--take); color: var(--ink) }
.history { display: flex; margin-left: auto }
