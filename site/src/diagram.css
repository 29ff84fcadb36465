.frame { position: relative }

/* It lies along the lullaby's title, where it covers no bar. */
.to-bedtime {
  position: absolute;
  inset: 0 0 auto auto;
  display: flex;
  align-items: center;
  gap: 0.15rem;
  height: 25px;
  padding: 0 0.3rem 0 0.7rem;
  border-radius: 1rem;
  background: var(--moon);
  color: #2b2140;
  font-size: 0.8rem;
  font-weight: 600;
}

.diagram {
  display: flex;
  align-items: start;
  gap: 4px;
  overflow-x: auto;
  padding-bottom: 4px;
}

@media (prefers-reduced-motion: no-preference) {
  .diagram { scroll-behavior: smooth }
}

.box {
  position: relative;
  display: flex;
  flex-basis: 0;
  align-items: start;
  gap: 2px;
  padding: 25px 4px 4px;
  border: 1px solid color-mix(in srgb, var(--tint) 60%, transparent);
  border-radius: 10px;
  background: color-mix(in srgb, var(--tint) 15%, #14142e);
}

.lullaby { background: color-mix(in srgb, var(--tint) 7%, #14142e) }

.verse {
  --tint: #8fdcc4;
  background: color-mix(in srgb, var(--tint) 7%, #14142e);
}

.rocking, .waiting {
  --tint: #a5a8c4;
  border-style: dashed;
  background: none;
}

/* The title is out of the flow, so that it doesn't widen its bars. It's one line high, so a name that
   doesn't fit wraps out of sight as a whole, and leaves the icon. */
.title {
  position: absolute;
  inset: 5px 6px auto 7px;
  display: flex;
  flex-wrap: wrap;
  align-content: start;
  gap: 1em 0.3em;
  height: 1.5em;
  overflow: hidden;
  color: var(--tint);
  font-size: 0.8rem;
  line-height: 1.15;
  white-space: nowrap;
}

.title.bedtime {
  left: auto;
  color: var(--moon);
}

.bar {
  display: grid;
  flex: 1 0 0;
  justify-items: center;
  min-width: 30px;
  padding: 2px 0 3px;
  border-radius: 6px;
  background: rgb(8 8 26 / 0.45);
  color: var(--tint);
  gap: 0;
  transition: background-color 0.25s, box-shadow 0.25s;
}

.bar:hover { background: color-mix(in srgb, var(--tint) 22%, #14142e) }

.bar small {
  color: var(--muted-foreground);
  font-size: 0.7rem;
}

.bar b { font-size: 0.85rem }

.bar svg {
  width: 100%;
  height: 50px;
  fill: currentColor;
}

.bar.last {
  --tint: var(--moon);
  box-shadow: inset 0 0 0 1.5px var(--moon);
}

.bar[aria-current] {
  background: var(--tint);
  box-shadow: 0 0 16px color-mix(in srgb, var(--tint) 70%, transparent);
  color: #1a1633;
}

.bar.last small, .bar[aria-current] small { color: inherit }
