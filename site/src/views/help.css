.help { width: min(48rem, 100vw - 1.5rem); }
p { margin-block: 0.7rem; color: inherit; }
button { margin-top: 0.9rem; }
