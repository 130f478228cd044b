.cook-for { display: flex; flex-wrap: wrap; align-items: center; gap: 0.5rem 1rem; margin-bottom: 1.4rem }
label { display: flex; flex: none; align-items: center; gap: 0.6rem; font-weight: 700 }
input { width: 4rem; text-align: center }
p { flex: 1 1 20rem; margin: 0; color: var(--muted-foreground); overflow-wrap: anywhere }

@media print {
  label { display: none }
}
