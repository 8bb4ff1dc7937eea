section { display: flex; flex-wrap: wrap; align-items: center; gap: 0.3rem 0.6rem; margin-block: 0.4rem; outline: none; }
progress { flex: 1; width: 0; }
p { margin: 0; color: #bfcab8; font-size: 0.75rem; line-height: 1.3; }

.tiles { display: grid; grid-template-columns: repeat(3, 1fr); gap: 0.3rem; width: 100%; }
.tile { display: grid; gap: 0.1rem; padding: 0.3rem; border: 1px solid #ffffff26; border-radius: 0.5rem; text-align: center; }
.tile.best { border-color: var(--gold); }
.name { font-size: 0.78rem; }
mark { padding: 0; background: none; color: var(--gold); font-weight: 600; }
strong { font-size: 1rem; font-variant-numeric: tabular-nums; }
small { color: inherit; font-size: 0.72rem; font-weight: normal; }
