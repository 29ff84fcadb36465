.bargain { container-type: inline-size }

.purse {
  display: grid;
  gap: 0.6rem;
  margin: 0;
  padding: 0;
  list-style: none;
}

.purse li {
  display: flex;
  flex-wrap: wrap;
  align-items: center;
  gap: 0.1rem 0.5rem;
  margin: 0;
}

.purse li > :first-child {
  display: grid;
  flex: 1 1 8rem;
  line-height: 1.3;
}

.purse b { color: var(--tint) }
.purse small { color: var(--muted-foreground); font-size: 0.85rem }
.purse .refused { color: var(--moon) }

.stepper, .coins {
  display: flex;
  align-items: center;
  gap: 4px;
}

.coin {
  display: grid;
  place-items: center;
  width: clamp(26px, 7.2cqw, 36px);
  aspect-ratio: 1;
  border-radius: 50%;
  background: rgb(8 8 26 / 0.45);
  font-size: clamp(0.85rem, 3.6cqw, 1.1rem);
  transition: background-color 0.25s, rotate 0.25s;
}

.coin.spent {
  background: var(--tint);
  box-shadow: inset 0 0 0 2px var(--tint), inset 0 0 0 3px rgb(20 20 46 / 0.35);
  color: #1a1633;
}

.coin.held {
  border: 1.5px solid var(--tint);
  color: var(--tint);
}

.coin.returned {
  border: 1.5px dashed var(--tint);
  color: var(--tint);
  rotate: -22deg;
}

.bedtime {
  display: grid;
  grid-template-columns: 9.5rem 1fr;
  align-items: center;
  gap: 0.5rem;
  padding-top: 0.75rem;
  border-top: 1px solid var(--border);
  color: var(--moon);
}

.bedtime input {
  width: 100%;
  accent-color: var(--moon);
}

.reckoning {
  display: flex;
  align-items: center;
  justify-content: space-between;
  gap: 0.25rem 0.5rem;
  min-height: 2.4rem;
  line-height: 1.3;
  color: var(--muted-foreground);
  font-size: 0.85rem;
}

.reckoning button { flex: none }
