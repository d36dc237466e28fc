.verdict {
  display: flex;
  align-items: center;
  gap: 12px;
  min-height: 64px;
  padding: 8px 12px 8px 14px;
  border: 1px solid transparent;
  border-radius: 10px;
  background: #171a33;
  transition: background 0.5s, border-color 0.5s, box-shadow 0.5s;
}

p { flex: 1; display: grid; gap: 2px; margin: 0; line-height: 1.3 }
strong { font: 1.05rem var(--font-heading) }
small { color: #b9bbd0; font-size: 0.78rem }
button { flex: none }

.won { border-color: var(--gold); background: #33270f; box-shadow: 0 0 28px rgb(255 180 70 / 0.25) }
.won strong { color: var(--gold); font-size: 1.2rem }
