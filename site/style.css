@import "stet/look";
@palette { color: #f0b63c; gray: warm }

html, body { margin: 0; height: 100%; overflow: hidden; background: #1d3a2c; }
main { position: fixed; inset: 0; }
canvas { position: absolute; inset: 0; width: 100%; height: 100%; touch-action: none; outline: none; }
main > [role="alert"] { position: absolute; top: 45%; width: 100%; text-align: center; }
