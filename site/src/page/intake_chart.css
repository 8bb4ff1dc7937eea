figure { margin: 0.4rem 0; }
svg { display: block; width: 100%; max-height: 8rem; border-radius: 0.4rem; background: #f6e7c8; }
figcaption { margin-top: 0.2rem; color: #bfcab8; font-size: 0.72rem; line-height: 1.3; }
text { fill: #5a4a2a; font-size: 10px; }
path { fill: none; stroke-linejoin: round; }
.grid { stroke: #5a4a2a55; }
.change { stroke: #db2f3c; }
.seeds { stroke: #1d5a3c; stroke-width: 2; }

@media (max-width: 540px) {
  svg { max-height: 5.6rem; }
}
