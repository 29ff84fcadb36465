.roll {
  --row: 22px;
  --top: 1.6rem;
  display: flex;
  gap: 6px;
  overflow-x: auto;
  padding-bottom: 6px;
  scroll-padding-left: 3.5rem;
}

@media (prefers-reduced-motion: no-preference) {
  .roll { scroll-behavior: smooth }
}

@media (pointer: coarse) {
  .roll { --row: 28px }
}

.scale {
  position: sticky;
  left: 0;
  z-index: 1;
  display: grid;
  flex: none;
  grid-auto-rows: var(--row);
  align-items: center;
  padding: var(--top) 6px 0 0;
  background: var(--card);
  color: var(--muted-foreground);
  font-size: 0.75rem;
  text-align: end;
}

.measure {
  flex: 1 0 0;
  min-width: min-content;
}

.ending { --tint: var(--moon) }

/* A bar mustn't grow wider when it becomes an ending. */
.number {
  contain: inline-size;
  display: flex;
  align-items: center;
  gap: 0.4rem;
  min-width: 4.8rem;
  height: var(--top);
  padding-inline: 3px;
  color: var(--muted-foreground);
  font-size: 0.75rem;
  white-space: nowrap;
}

.number span {
  display: inline-flex;
  align-items: center;
  gap: 0.2rem;
  color: var(--moon);
}

.beats {
  display: flex;
  overflow: hidden;
  border-radius: 8px;
  background: #14142e;
}

.sounding .beats { background: color-mix(in srgb, var(--tint) 22%, #14142e) }

.beat {
  flex: 1;
  min-width: 26px;
  outline-offset: -2px;
}

.beat + .beat { border-left: 1px solid var(--card) }

.hole {
  display: grid;
  place-items: center;
  height: var(--row);
  cursor: pointer;
}

.hole.in-chord { background: color-mix(in srgb, var(--tint) 10%, transparent) }

.hole::before {
  width: 3px;
  height: 3px;
  border-radius: 50%;
  background: var(--tint);
  content: "";
  opacity: 0.25;
  transition: width 0.12s, height 0.12s;
}

.hole.punched::before {
  width: 16px;
  height: 16px;
  box-shadow: 0 0 10px color-mix(in srgb, var(--tint) 60%, transparent);
  opacity: 1;
}

@media (hover: hover) {
  .hole:hover::before { width: 16px; height: 16px }
}

select {
  width: 100%;
  min-width: 0;
  margin-top: 6px;
  font-weight: 600;
}

select.clashes {
  border: 1px dashed var(--warning);
  color: var(--warning);
}

/* A high contrast theme removes backgrounds, which are all that the strip is drawn with. So the
   strip keeps them, in the theme's own colors. */
@media (forced-colors: active) {
  .beats { outline: 1px solid CanvasText; outline-offset: -1px }
  .beat + .beat { border-left-style: dotted }
  .hole { forced-color-adjust: none }
  .hole.in-chord { background: color-mix(in srgb, CanvasText 25%, Canvas) }
  .hole::before { background: CanvasText; opacity: 1 }
  .hole.punched::before { box-shadow: none }

  /* Under the pointer, an empty spot is a ring, so that it isn't taken for a note. */
  @media (hover: hover) {
    .hole:not(.punched):hover::before { border: 1px solid CanvasText; background: none }
  }

  .sounding .beats { outline: 3px solid Highlight }

  .sounding .number {
    forced-color-adjust: none;
    background: Highlight;
    color: HighlightText;
  }

  .sounding .number span { color: inherit }
}
