footer {
  position: absolute;
  inset: auto 0 0.75rem;
  display: grid;
  justify-items: center;
  gap: 0.4rem;
  padding-inline: 0.5rem;
  pointer-events: none;
}

.hint {
  margin: 0;
  padding: 0.15rem 0.8rem;
  border-radius: 1rem;
  background: var(--glass);
  text-align: center;
}

.bar, [role="group"] { display: flex; justify-content: center; gap: 2px; }
.bar { flex-wrap: wrap; padding: 0.3rem; }
.bar > [role="group"] + [role="group"] { margin-left: 1rem; }

button {
  flex-direction: column;
  gap: 0.1rem;
  min-width: 3.6rem;
  height: auto;
  padding: 0.4rem 0.3rem 0.25rem;
  font-size: 0.75rem;
}

.count { align-self: center; padding-inline: 0.6rem; }
.choices button { padding: 0.35rem 0.7rem; font-size: 0.85rem; }
button :global(svg) { width: 1.25rem; height: 1.25rem; }
button[aria-pressed="true"] { background: var(--gold); color: #2a1c05; }

@media (max-width: 720px) {
  button { min-width: min(2.9rem, 10vw); padding-inline: 0.15rem; font-size: 0.7rem; }
}

@media (max-width: 540px), (max-height: 480px) {
  .hint { padding-inline: 0.6rem; font-size: 0.8rem; line-height: 1.25; }
  .bar.choices { flex-wrap: nowrap; padding: 0.15rem; }
  .choices button { min-height: 2.5rem; padding-inline: 0.4rem; font-size: 0.8rem; }
}

@media (max-width: 540px) {
  .bar { padding-inline: 0.15rem; }
  .bar > [role="group"] { gap: 0; }
}

/* On a short phone, a row of choices takes the hint's place. */
@media (max-width: 540px) and (max-height: 624px) {
  footer:has(.choices) .hint { display: none; }
}

/* A sideways phone has the tools in one row, and the zoom buttons at the end of the row above. */
@media (min-width: 541px) and (max-height: 480px) {
  footer { bottom: 0.3rem; gap: 0.25rem; }
  .hint { max-width: calc(100% - 14rem); }
  :global(aside) ~ footer:has(.choices) .hint { display: none; }
  .bar { flex-wrap: nowrap; padding: 0.15rem; }
  .bar > [role="group"] + [role="group"] { margin-left: 1vw; }
  button { min-width: min(3.6rem, 8vw); padding-block: 0.25rem 0.1rem; }
}

/* The shortest need the hint's room to show all of the nests. */
@media (min-width: 541px) and (max-height: 359px) {
  .hint { display: none; }
}
