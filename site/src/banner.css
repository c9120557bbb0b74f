.banner {
  position: absolute;
  inset: 9% 20% auto;
  margin: 0;
  color: var(--chalk);
  font-size: 6.5cqw;
  font-style: italic;
  font-weight: 900;
  line-height: 1;
  text-align: center;
  text-shadow: 0.05em 0.06em #e8344e, 0.1em 0.12em var(--ink);
  text-transform: uppercase;
  rotate: -3deg;
  pointer-events: none;
}

.fleeting {
  animation: fade 2.2s forwards;
}

@media (prefers-reduced-motion: no-preference) {
  .banner {
    transition: scale 0.35s cubic-bezier(0.3, 1.7, 0.5, 1);

    @starting-style { scale: 0.3 }
  }
}

@keyframes fade {
  80% { opacity: 1 }
  to { opacity: 0 }
}
