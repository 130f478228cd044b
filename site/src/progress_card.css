.top, .bottom { display: flex; flex-wrap: wrap; justify-content: space-between; gap: 0.3rem 1rem }
.top { align-items: baseline }
.bottom { align-items: center; row-gap: 0.8rem }
.why { flex: 1 1 14rem }

.next-time { color: var(--muted-foreground) }
.next-time strong {
  margin-inline-start: 0.2rem;
  color: var(--primary-text);
  font: bold 1.8rem / 1.1 var(--font-heading);
}
.next-time .impossible { margin: 0; color: var(--warning); font-size: 1.25rem }

.card.agreed { border-color: var(--success-mark) }
.next-time.agreed, .next-time.agreed strong { color: var(--success) }
