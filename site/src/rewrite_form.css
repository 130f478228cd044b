/* On a phone the names give way, so that both amounts are in view. */
.changes :global(td.wrap) { min-width: 0; overflow-wrap: anywhere }
