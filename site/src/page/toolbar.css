footer {
  position: absolute;
  inset: auto 0 0.75rem;
  display: grid;
  justify-items: center;
  gap: 0.4rem;
  padding-inline: 0.5rem;
  pointer-events: none;
}

.hint {
  margin: 0;
  padding: 0.15rem 0.8rem;
  border-radius: 1rem;
  background: var(--glass);
  text-align: center;
}

.bar, [role="group"] { display: flex; justify-content: center; gap: 2px; }
.bar { flex-wrap: wrap; padding: 0.3rem; }
.tools > [role="group"] + [role="group"] { margin-left: 1rem; }

button {
  flex-direction: column;
  gap: 0.1rem;
  min-width: 3.6rem;
  height: auto;
  padding: 0.4rem 0.3rem 0.25rem;
  font-size: 0.75rem;
}

.count { align-self: center; padding-inline: 0.6rem; }
.choices button { padding: 0.35rem 0.7rem; font-size: 0.85rem; }
button :global(svg) { width: 1.25rem; height: 1.25rem; }
button[aria-pressed="true"] { background: var(--gold); color: #2a1c05; }

/* No block below undoes another, so their order is free. */

/* Eleven buttons at full size need more than this. A sideways phone sets their width itself. */
@media (max-width: 720px) {
  button { padding-inline: 0.15rem; font-size: 0.7rem; }

  @media not ((min-width: 541px) and (max-height: 480px)) {
    button { min-width: min(2.9rem, 10vw); }
  }
}

/* A phone, by the limits of draw/layout.stet. The hint is small, and the choices keep to one row. */
@media (max-width: 540px), (max-height: 480px) {
  .hint { padding-inline: 0.6rem; font-size: 0.8rem; line-height: 1.25; }
  .bar.choices { flex-wrap: nowrap; padding: 0.15rem; }
  .choices button { min-height: 2.5rem; padding-inline: 0.4rem; font-size: 0.8rem; }

  /* Upright, the tools take two rows. If it's short, a row of choices takes the hint's place. */
  @media (max-width: 540px) {
    .tools { padding-inline: 0.15rem; }
    .tools > [role="group"] { gap: 0; }

    @media (max-height: 624px) {
      footer:has(.choices) .hint { display: none; }
    }
  }

  /* Sideways, the tools take one row, and the zoom buttons are at the end of the row above. A card
     leaves room for just that row, and the lowest phones have none for the hint. */
  @media (min-width: 541px) {
    footer { bottom: 0.3rem; gap: 0.25rem; }
    .tools { flex-wrap: nowrap; padding: 0.15rem; }
    .tools > [role="group"] + [role="group"] { margin-left: 1vw; }
    button { min-width: min(3.6rem, 8vw); padding-block: 0.25rem 0.1rem; }
    .hint { max-width: calc(100% - 14rem); }
    :global(aside) ~ footer:has(.choices) .hint { display: none; }

    @media (max-height: 359px) {
      .hint { display: none; }
    }
  }
}
