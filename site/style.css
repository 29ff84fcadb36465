@import "stet/look";

@palette { color: #8f86e8 }

/* It's a page for bedtime, so on a screen it's always dark. */
:root {
  color-scheme: dark;
  --background: light-dark(white, #12122b);
  --card: light-dark(white, #1b1b3a);
  --popover: light-dark(white, #24244a);
  --secondary: light-dark(white, #26264d);
  --accent: light-dark(white, #2b2b58);
  --border: light-dark(white, #33335e);
  --muted-foreground: light-dark(#55526e, #b0abd6);
  --radius: 10px;
  --font-size: 16px;
  --font-heading: "Iowan Old Style", "Palatino Linotype", Palatino, Georgia, serif;

  --moon: #ffe3a1;
  --lilac: #bdb5ff;
  --tint: var(--lilac);
}

/* Whatever belongs to a token is drawn in its color. */
.token-water { --tint: #7fd0f5 }
.token-story { --tint: #f7a3cd }
.token-bear { --tint: #f5ab6b }

/* In a tall window, a scroll bar that came and went would move everything sideways. */
html { overflow-y: scroll }

main {
  display: grid;
  grid-template-columns: minmax(0, 1fr);
  gap: 1rem;
  max-width: 78rem;
  margin-inline: auto;
  padding: 1.25rem clamp(0.75rem, 3vw, 2rem) 3rem;
}

main > header { display: grid; gap: 0.35rem }

@media (min-width: 60rem) {
  main { grid-template-columns: minmax(0, 1fr) minmax(0, 1.15fr) }
  main > * { grid-column: 1 / -1 }
  main > header { grid-area: 1 / 1 }
  main > .bargain { grid-area: 2 / 1 }
  main > .nursery { grid-area: 1 / 2 / 3 }
}

:is(h1, h2, h3, p, ul) { margin: 0 }

h1 {
  color: var(--moon);
  font-size: clamp(1.9rem, 4vw, 2.6rem);
  font-weight: 500;
  line-height: 1.1;
}

h2 {
  font-size: 1.3rem;
  font-weight: 500;
}

.panel {
  display: grid;
  grid-template-columns: minmax(0, 1fr);
  gap: 0.75rem;
  padding: 1rem clamp(0.75rem, 2vw, 1.25rem);
  border-radius: 18px;
  background: var(--card);
}

.toolbar {
  display: flex;
  flex-wrap: wrap;
  align-items: center;
  gap: 0.5rem 1rem;
}

/* At the bottom, a toast would cover the button that brought it up. */
.toasts { --toasts-inset: 1rem 1rem auto auto }
