.dish small { display: block }
.verdicts { display: grid; gap: 0.45rem; padding-block: 0.3rem }
.verdicts p { display: flex; flex-wrap: wrap; align-items: center; gap: 0.3rem; max-width: none }
.used { min-width: 11.5rem }
.verdict-chip { font-size: 0.9rem }

@media (width < 56rem) {
  .used { flex-basis: 100% }
}
