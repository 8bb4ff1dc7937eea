/* The text is sized in pixels, since the label has to stay within the place that was found for it. */
button {
  position: absolute;
  display: grid;
  place-content: center;
  justify-items: center;
  gap: 0;
  min-height: 0;
  padding: 0;
  border: 1px solid #ffffff33;
  border-radius: 8px;
  background: var(--glass);
  color: inherit;
  font-size: 11px;
  line-height: 14px;
  white-space: nowrap;
  cursor: pointer;
  touch-action: none;
}

button:hover { border-color: var(--gold); }
button:disabled { opacity: 1; pointer-events: none; }
span + span { color: #bfcab8; font-size: 9px; }
b { color: var(--gold); font-size: 12px; font-variant-numeric: tabular-nums; }
