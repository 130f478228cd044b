.cooking { gap: 1.5rem }

/* On a phone the ingredients come first, as they do in the markup. */
@media (width >= 48rem) {
  .charts { order: -1 }
}
