.finder { row-gap: 1rem }
.finder input { flex: 0 1 20rem }

.recipe-cards {
  display: grid;
  grid-template-columns: repeat(auto-fill, minmax(min(19rem, 100%), 1fr));
  gap: 1.1rem;
  padding: 0;
  list-style: none;
}
.card { position: relative; display: flex; flex-direction: column; gap: 0.8rem }
.card:hover { border-color: var(--primary) }
.card a { color: inherit; text-decoration: none }
.card a::after { content: ""; position: absolute; inset: 0 }
.heading { display: flex; align-items: center; gap: 0.9rem }
.note { display: -webkit-box; overflow: hidden; -webkit-box-orient: vertical; -webkit-line-clamp: 2 }
.adjusting { display: flex; gap: 0.5rem; margin-top: auto; color: var(--primary-text); font-size: 0.95rem }
.adjusting :global(svg) { flex: none; margin-top: 0.15rem }

@media (width < 40rem) {
  .finder input { flex-grow: 1 }
}
