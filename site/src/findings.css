h3 { font-size: 1rem }

ul {
  display: grid;
  grid-template-columns: repeat(auto-fill, minmax(15rem, 1fr));
  gap: 0.6rem;
  padding: 0;
  list-style: none;
}

li {
  display: grid;
  align-content: start;
  gap: 0.15rem;
  margin: 0;
  padding: 0.6rem 0.8rem;
  border-radius: 10px;
  background: #14142e;
  font-size: 0.85rem;
}

b { color: var(--moon) }

span {
  display: flex;
  align-items: center;
  gap: 0.45rem;
  color: var(--tint);
}
