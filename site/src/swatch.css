.swatch {
  flex: none;
  width: var(--swatch-size, 30px);
  height: var(--swatch-size, 30px);
}

.recipes {
  --swatch-size: 19px;
  display: flex;
  flex-wrap: wrap;
  justify-content: space-between;
  gap: 6px;
  margin: 0;
  padding: 0;
  list-style: none;
}

.recipes li {
  position: relative;
  display: flex;
  align-items: center;
  margin: 0;
  padding: 5px 7px;
  border-radius: 999px;
  background: var(--panel);
}

.arrow {
  width: 17px;
  color: var(--muted-foreground);
  line-height: 1;
  text-align: center;
}
