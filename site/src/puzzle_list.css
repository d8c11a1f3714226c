nav {
  display: block;
  margin-top: auto;
}

ul {
  grid-template-columns: repeat(4, minmax(0, 1fr));
}

a {
  gap: 2px;
  height: 56px;
  padding: 0 6px 0 4px;
  background: var(--panel);
  font-weight: 600;
}

.number {
  width: 22px;
}

a > :global(svg) {
  opacity: 0.7;
}

a:is(:hover, [aria-current]) > :global(svg) {
  opacity: 1;
}

/* A short window has room for the numbers alone. */
@media (width > 860px) and (height <= 730px) {
  ul {
    grid-template-columns: repeat(6, minmax(0, 1fr));
  }

  a {
    justify-content: center;
    height: 40px;
  }

  a > :global(svg) {
    display: none;
  }
}
