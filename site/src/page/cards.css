aside {
  position: absolute;
  top: 4.6rem;
  right: 1rem;
  width: 20rem;
  max-height: calc(100% - 12rem);
  overflow-y: auto;
  padding: 0.6rem 0.9rem 0.8rem;
  background: #0d1c17f2;
}

aside.left { right: auto; left: 1rem; }
.title { display: flex; align-items: center; justify-content: space-between; }
h2 { margin: 0; font: italic 600 1.2rem var(--serif); }
h3 { margin: 0.6rem 0 0.25rem; color: #bfcab8; font-size: 0.75rem; font-weight: normal; }
p { margin: 0; }
.verdict { color: var(--gold); font-size: 0.85rem; }
.summary { display: flex; align-items: start; justify-content: space-between; gap: 0.5rem; margin-block: 0.15rem 0.3rem; }
.summary .verdict { align-self: center; line-height: 1.25; }
.summary button { flex: none; }
ul { margin: 0.5rem 0 0; padding: 0; list-style: none; font-size: 0.85rem; }
li { display: flex; align-items: baseline; gap: 0.5rem; margin: 0; }
b { text-transform: capitalize; }

@media (max-width: 960px) {
  aside { top: 6.4rem; }
}

@media (max-width: 540px) {
  aside, aside.left { inset-inline: 0.5rem; width: auto; max-height: min(35%, 100% - 23rem); padding-top: 0.2rem; }
  .summary { margin-top: 0; }
  ul { margin: 0; font-size: 0.75rem; }
}

/* On a sideways phone, it ends above the row that has the zoom buttons. */
@media (min-width: 541px) and (max-height: 480px) {
  aside { top: 3.25rem; max-height: calc(100% - 10.125rem); padding-top: 0.2rem; }
}
