.victory {
  --swatch-size: 44px;
  z-index: 1;
  grid-area: avenue;
  place-self: end center;
  display: flex;
  flex-wrap: wrap;
  align-items: center;
  justify-content: center;
  gap: 10px 16px;
  margin: 14px;
  padding: 12px 18px;
  border: 1px solid rgb(255 220 160 / 0.35);
  border-radius: 16px;
  background: rgb(13 18 29 / 0.93);
  box-shadow: 0 10px 30px rgb(0 0 0 / 0.4);
}

h2 {
  margin: 0;
  font-size: 1.35rem;
}

p {
  margin: 0;
  color: var(--soft-text);
}

/* The card waits for the last move to play out, and takes no press while it's unseen.
   victory.stet keeps the keys off it for about as long. */
@media (prefers-reduced-motion: no-preference) {
  .victory {
    animation: rise 0.5s ease-out 0.9s backwards;
  }
}

@keyframes rise {
  from {
    opacity: 0;
    pointer-events: none;
    translate: 0 14px;
  }
}

@media (width <= 860px) {
  .victory {
    grid-area: message;
    place-self: stretch;
    margin: 12px 0 0;
  }
}
