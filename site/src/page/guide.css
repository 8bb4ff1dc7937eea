h2 { font: italic 600 1.5rem var(--serif); outline: none; }
h3 { font: italic 600 1.15rem var(--serif); }
ul { display: flex; flex-wrap: wrap; gap: 0.3rem 1rem; margin: 0; padding: 0; list-style: none; }
li { display: flex; align-items: center; gap: 0.35rem; margin: 0; }
