@import "stet/look";
@palette { color: #f0b63c; gray: warm }

:root {
  color-scheme: dark;
  --glass: #0d1c17e0;
  --gold: #f0c05a;
  --serif: "Iowan Old Style", "Palatino Linotype", Palatino, Georgia, serif;
}

html, body { margin: 0; height: 100%; overflow: hidden; background: #1d3a2c; }
main { position: fixed; inset: 0; color: #f6efdd; }
main > [role="alert"] { position: absolute; top: 45%; width: 100%; text-align: center; }

.panel {
  border: 1px solid #ffffff1f;
  border-radius: 0.8rem;
  background: var(--glass);
  box-shadow: 0 4px 18px #0006;
  pointer-events: auto;
}
