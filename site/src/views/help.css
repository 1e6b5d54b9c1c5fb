.help { width: 48rem; max-width: calc(100vw - 1.5rem) }
h3 { margin: 1rem 0 0.2rem; color: var(--brass) }
h3:first-child { margin-top: 0 }
p { margin: 0 }
