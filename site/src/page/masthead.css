header {
  position: absolute;
  inset: 0.6rem 1rem auto;
  display: grid;
  grid-template-columns: 1fr auto 1fr;
  align-items: start;
  gap: 0.4rem 1rem;
  pointer-events: none;
}

h1 {
  margin: 0;
  font: italic 600 clamp(1.3rem, 2.2vw, 2rem) / 1.3 var(--serif);
  text-shadow: 0 1px 3px #000, 0 0 14px #000;
}

dl { display: flex; gap: 0; margin: 0; padding: 0.3rem 0.4rem; }
dl div { position: relative; display: flex; flex-direction: column-reverse; min-width: 6rem; text-align: center; }
dt { color: #bfcab8; font-size: 0.72rem; font-weight: normal; }
dd { margin: 0; font-size: 1.05rem; font-weight: 600; font-variant-numeric: tabular-nums; }
p { grid-column: 3; justify-self: end; max-width: 15rem; margin: 0; padding: 0.4rem 0.8rem; font-size: 0.85rem; }
p button { color: var(--gold); }

/* The first four figures read as a sum. */
dl div::before { position: absolute; top: 0.15rem; left: 0; translate: -50%; color: #bfcab8; }
dl div:nth-child(2)::before { content: "="; }
dl div:is(:nth-child(3), :nth-child(4))::before { content: "+"; }
dl div:last-child { min-width: 7rem; border-left: 1px solid #ffffff26; color: var(--gold); }

/* The limits below are those of draw/layout.stet. No block undoes another, so their order is free. */

/* The figures go under the title, except on a sideways phone. */
@media (max-width: 960px) and (not ((min-width: 541px) and (max-height: 480px))) {
  header { inset-inline: 0.5rem; grid-template-columns: 1fr auto; }
  dl { grid-area: 2 / 1 / 3 / 3; justify-self: center; }
  p { grid-area: 1 / 2; }
}

/* Only a large window has room for the sentence before the link. */
@media (max-width: 960px), (max-height: 480px) {
  p { padding-block: 0.2rem; }
  p span { display: none; }
}

/* A phone. Nothing wraps, since a second line would reach the card. */
@media (max-width: 540px), (max-height: 480px) {
  dl, p button { white-space: nowrap; }
  dt { font-size: 0.66rem; }
  dd { font-size: 0.9rem; }

  /* Upright, the figures share the whole width. */
  @media (max-width: 540px) {
    h1 { font-size: min(1.3rem, 5.4vw); white-space: nowrap; }
    dl { width: 100%; }
    dl div, dl div:last-child { flex: auto; min-width: 0; }
  }

  /* Sideways, it's all in one slim row. */
  @media (min-width: 541px) {
    header { inset: 0.3rem 0.5rem auto; align-items: center; gap: 0.4rem; }
    h1 { font-size: clamp(0.9rem, 2.4vw, 1.3rem); line-height: 1.1; }
    dl { padding: 0.1rem 0.2rem; }
    dl div, dl div:last-child { min-width: 0; padding-inline: clamp(0.45rem, 1.2vw, 0.8rem); }
  }
}
