.toolbar { column-gap: 0.6rem }
.history { margin-inline-end: auto }

.tools {
  display: flex;
  align-items: center;
  gap: 0.4rem;
  font-size: 0.9rem;
  font-weight: 400;
}

.tools select { width: auto }

/* These have room for their longest words, so that no button moves when the words change. */
.listen { min-width: 7.25em }
.length { min-width: 4em; text-align: center }

.hint {
  max-width: none;
  color: var(--muted-foreground);
  font-size: 0.85rem;
}
