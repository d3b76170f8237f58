.strands { position: relative; }
svg { position: absolute; width: 100%; height: 100%; }

path { fill: none; stroke-width: 4.5px; vector-effect: non-scaling-stroke; }
.edge { stroke: #7d858d; stroke-width: 5.7px; }
.stripe { stroke-dasharray: 0 9 5 9; }
.dim { opacity: 0.7; }
.guide { stroke: #ffffff0d; stroke-width: 1px; }

/* Joints that are right are drawn quietly, so that the faults stand out. */
g.straight .body, g.straight .stripe, g.suspected .body, g.suspected .stripe { stroke: none; }
g.straight .edge { stroke: #4fae75; stroke-width: 1.5px; }
g.suspected .edge { stroke: var(--tone); stroke-width: 1.5px; stroke-dasharray: 2 4; opacity: 0.8; }

.tone { stroke: var(--tone); stroke-width: 4px; stroke-linecap: round; stroke-dasharray: 0 10; }

@media (prefers-reduced-motion: no-preference) {
  .tone { animation: travel 0.5s linear 12; }
}

@keyframes travel {
  to { stroke-dashoffset: -10; }
}

.tag {
  position: absolute;
  left: 27%;
  translate: 0 -55%;
  color: #ff8f85;
  font-size: 0.65rem;
  font-weight: 700;
  line-height: 1;
  white-space: nowrap;
}

.tag.ring { translate: 0 -45%; }
.tag.incoming { left: auto; right: 27%; }
.tag.suspected { color: var(--tone); font-weight: 400; font-style: italic; opacity: 0.8; }
