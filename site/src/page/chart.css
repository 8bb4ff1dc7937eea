figure { margin: 0; }
svg { display: block; width: 100%; border-radius: 0.4rem; background: #f6e7c8; }
figcaption { margin-top: 0.2rem; color: #bfcab8; font-size: 0.72rem; line-height: 1.3; }
path { fill: none; stroke-width: 0.8; stroke-linejoin: round; stroke-linecap: round; }
path.laden { stroke-width: 2.4; }
rect { shape-rendering: crispEdges; }
.ground-gravel { fill: #c3c5cc; }
.ground-straw { fill: #e2c06e; }

@media (max-width: 540px) {
  figure { float: left; width: 50%; margin-right: 0.6rem; }
  figcaption { display: none; }
}
