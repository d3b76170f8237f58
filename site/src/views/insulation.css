span {
  display: block;
  flex: none;
  box-shadow: 0 0 0 1px var(--rim);
  forced-color-adjust: none;
  print-color-adjust: exact;
}

.wire {
  --thickness: var(--wire-thickness, 0.8rem);
  --gloss: linear-gradient(#fff2, #fff5 25%, #fff0 50%, #0004);
  position: relative;
  width: calc(100% - var(--thickness));
  height: var(--thickness);
  border-radius: calc(var(--thickness) / 5);
  background-image: var(--gloss), linear-gradient(90deg, #0000 35%, currentColor 0 65%, #0000 0);
  background-size: auto, calc(var(--thickness) * 2) 100%;
  background-repeat: round;
}

/* The stripped copper end. */
.wire::after {
  content: "";
  position: absolute;
  inset: 30% auto 30% 100%;
  width: var(--thickness);
  border-radius: 0 1rem 1rem 0;
  background: var(--gloss), #d9823f;
}

.ribbon {
  width: var(--ribbon-width, 1.75rem);
  height: 0.75rem;
  border-radius: 2px;
  background-image: repeating-linear-gradient(115deg, #0000 0 6px, currentColor 6.5px 12.5px, #0000 13px);
}

.swatch {
  width: var(--swatch-width, 1.5rem);
  height: 1.5rem;
  border-radius: 5px;
}
