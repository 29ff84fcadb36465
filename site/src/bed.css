.toddler { transform-origin: 280px 272px }

.toddler.lying {
  rotate: -36deg;
  translate: 6px 14px;
}

@media (prefers-reduced-motion: no-preference) {
  /* Sitting up is quick, and lying down is slow. */
  .toddler { transition: rotate 0.35s, translate 0.35s }
  .toddler.lying { transition-duration: 1.4s }
  .bear { animation: turn-up 2.5s }
}

@keyframes turn-up { from { opacity: 0; translate: 0 30px } }
