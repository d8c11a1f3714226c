.help {
  width: min(720px, 100vw - 24px);
  max-width: none;
  background: #101726;
}

header {
  display: flex;
  align-items: center;
  justify-content: space-between;
}

h2 {
  margin: 0;
  font-size: 1.6rem;
}

.parts {
  display: flex;
  flex-wrap: wrap;
  gap: 8px 36px;
}

.parts > :first-child {
  flex: 3 1 340px;
}

.parts > :last-child {
  flex: 1 1 170px;
}

.parts > :first-child h3 {
  margin-top: 20px;
}

p {
  margin: 0 0 10px;
  color: var(--soft-text);
}
