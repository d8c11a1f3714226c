header {
  display: flex;
  flex-wrap: wrap;
  align-items: center;
  gap: 8px 28px;
}

h1 {
  margin: 0;
  font-size: 1.55rem;
}

nav {
  display: flex;
  gap: 2px;
  padding: 3px;
  border-radius: 999px;
  background: var(--panel);
}

nav a {
  padding: 6px 16px;
  border-radius: 999px;
  color: var(--soft-text);
  font-weight: 600;
  text-decoration: none;
}

nav a[aria-current] {
  background: #2b3953;
  color: var(--foreground);
}

.extras {
  display: flex;
  gap: 2px;
  margin-left: auto;
}

@media (width <= 720px) {
  header {
    column-gap: 4px;
  }

  h1 {
    font-size: min(1.55rem, 5.4vw);
  }

  nav {
    order: 1;
    width: 100%;
  }

  nav a {
    flex: 1;
    text-align: center;
  }
}
