figure { margin: 0.3rem 0; }
svg { display: block; width: 100%; border-radius: 0.4rem; background: #f6e7c8; }
text { fill: #5a4a2a; font-size: 10px; }
.key { fill: #b81f2c; }
path { fill: none; stroke-linejoin: round; }
.grid { stroke: #5a4a2a55; }
.change { stroke: #b81f2c; }
.seeds { stroke: #1d5a3c; stroke-width: 2; }
