.editor { width: 100%; max-width: 56rem; margin-inline: auto }
.naming { display: flex; flex-wrap: wrap; align-items: start; gap: 1rem }
.naming > :global(div) { flex: 3 1 16rem }
.naming > label { flex: 1 1 10rem }
textarea { min-height: 3.5rem }
.method { min-height: 9rem }
.serves input { max-width: 5rem }
