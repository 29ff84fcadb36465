.play {
  min-width: 7rem;
  min-height: 2.75rem;
  border: 0;
  border-radius: 2rem;
  background: var(--moon);
  color: #2b2140;
  font-size: 1.05rem;
  font-weight: 600;
}

.play:hover { background: #fff0c9 }

.caption {
  display: grid;
  flex: 1 1 11rem;
  line-height: 1.3;
}

.caption small { color: var(--muted-foreground) }

label { font-size: 0.9rem }

.tempo {
  display: flex;
  align-items: center;
  gap: 0.5rem;
}

.tempo input { width: 6rem }

/* There's room for a caption of three lines, so that the diagram doesn't jump as it plays. */
@media (max-width: 40rem) {
  .caption { align-content: center; min-height: 3.8rem }
}
