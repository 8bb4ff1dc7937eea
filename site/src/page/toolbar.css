footer {
  position: absolute;
  inset: auto 0 0.75rem;
  display: grid;
  justify-items: center;
  gap: 0.4rem;
  padding-inline: 0.5rem;
  pointer-events: none;
}

.hint {
  margin: 0;
  padding: 0.15rem 0.8rem;
  border-radius: 1rem;
  background: var(--glass);
  text-align: center;
}

.bar, [role="group"] { display: flex; justify-content: center; gap: 2px; }
.bar { flex-wrap: wrap; padding: 0.3rem; }
.bar > [role="group"] + [role="group"] { margin-left: 1rem; }

button {
  flex-direction: column;
  gap: 0.1rem;
  min-width: 3.6rem;
  height: auto;
  padding: 0.4rem 0.3rem 0.25rem;
  font-size: 0.75rem;
}

.count { align-self: center; padding-inline: 0.6rem; }
.choices button { padding: 0.35rem 0.7rem; font-size: 0.85rem; }
button :global(svg) { width: 1.25rem; height: 1.25rem; }
button[aria-pressed="true"] { background: var(--gold); color: #2a1c05; }

@media (max-width: 720px) {
  button { min-width: min(2.9rem, 10vw); padding-inline: 0.15rem; font-size: 0.7rem; }
}
