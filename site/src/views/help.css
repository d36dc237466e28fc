.help { width: min(54rem, 100vw - 1.5rem); max-width: none; font-size: 0.9rem }
.halves { display: grid; grid-template-columns: 1fr 17rem; gap: 2rem; align-items: start }
h2 { color: var(--gold); font-size: 1.5rem; outline: none }
h3 { margin: 1rem 0 0.2rem; font-size: 0.95rem }
p { margin: 0; color: #b9bbd0 }
p + p { margin-top: 0.4rem }
.halves :global(dl.shortcuts) { row-gap: 3px; font-size: 0.8rem }

@media (max-width: 700px) {
  .halves { grid-template-columns: 1fr }
}
