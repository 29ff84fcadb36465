.nursery {
  position: relative;
  container-type: inline-size;
  overflow: hidden;
  width: 100%;
  border-radius: 18px;
}

svg {
  display: block;
  width: 100%;
  height: 100%;
}

.darkness { fill: #08081e }
.darkness, .lamplight { transition: opacity 1.2s }
.star, .moon { fill: var(--moon) }

.snore {
  fill: var(--moon);
  font-family: var(--font-heading);
  font-style: italic;
}

.speech {
  position: absolute;
  bottom: 38.6cqw;
  left: 27%;
  max-width: 43%;
  padding: 0.5em 0.9em;
  border-radius: 1.1em;
  background: color-mix(in srgb, var(--tint) 55%, white);
  color: #1a1633;
  font-size: max(0.8rem, 3cqw);
  font-weight: 600;
  line-height: 1.25;
  transform-origin: 25% 120%;
}

.speech::after {
  position: absolute;
  top: calc(100% - 1px);
  left: 12cqw;
  width: 0.9em;
  height: 0.7em;
  background: inherit;
  clip-path: polygon(0 0, 100% 0, 20% 100%);
  content: "";
}

@media (prefers-reduced-motion: no-preference) {
  .moon { transition: translate 1.5s ease-in-out }
  .star { animation: glimmer 4s infinite alternate }
  .snore { animation: glimmer 1.5s infinite alternate }
  .speech { animation: pipe-up 0.35s cubic-bezier(0.3, 1.5, 0.6, 1) }
  .fetched { animation: arrive 0.8s }
}

@keyframes glimmer { to { opacity: 0.2 } }
@keyframes pipe-up { from { opacity: 0; scale: 0.6 } }
@keyframes arrive { from { opacity: 0; translate: 0 -16px } }
