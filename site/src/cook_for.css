.cook-for { display: flex; align-items: center; gap: 1rem }
label { display: flex; flex: none; align-items: center; gap: 0.6rem; font-weight: 700 }
input { width: 4rem; text-align: center }
p { margin: 0; color: var(--muted-foreground); overflow-wrap: anywhere }

@media print {
  label { display: none }
}
