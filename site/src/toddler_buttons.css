.asking {
  display: grid;
  grid-template-columns: repeat(3, minmax(64px, 1fr));
  gap: 0.25rem 0.5rem;
  margin-top: 0.5rem;
}

/* Quick presses mustn't zoom the page or select its text. */
.ask {
  container-type: inline-size;
  display: grid;
  place-content: center;
  justify-items: center;
  gap: 0.25rem;
  min-height: 76px;
  padding: 0;
  border-radius: 16px;
  background: var(--tint);
  color: #1a1633;
  font-size: 1.15rem;
  touch-action: manipulation;
  user-select: none;
  -webkit-user-select: none;
}

/* A finger that landed on a coin would no longer be heard once that coin was spent. */
.ask > * { pointer-events: none }

.ask:active:not([aria-disabled=true]) { scale: 0.96 }

.ask[aria-disabled=true] {
  background: color-mix(in srgb, var(--tint) 15%, #14142e);
  color: var(--tint);
  opacity: 1;
}

.hand {
  display: flex;
  gap: 2px;
  height: min(22cqw, 34px);
}

.coin {
  display: grid;
  place-items: center;
  width: min(22cqw, 34px);
  border: 1.5px solid var(--tint);
  border-radius: 50%;
  background: #1a1633;
  color: var(--tint);
  font-size: min(13cqw, 1.1rem);
}

/* Its line is always there, so that the diagram doesn't jump. */
.handed-back {
  grid-column: 1 / -1;
  min-height: 1lh;
  color: var(--moon);
  font-size: 0.85rem;
  line-height: 1.3;
  text-align: center;
}
