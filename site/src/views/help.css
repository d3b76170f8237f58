h2 { font-size: 1.15rem; line-height: 1.2; }
.steps { padding-inline-start: 1.25rem; font-size: 0.875rem; line-height: 1.35; }
button { background: var(--tone); color: #000; }
