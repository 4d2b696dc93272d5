@import "stet/look";
@import "./layouts.css";

@palette { color: #2c5f7c; gray: neutral; buttons: ink }

/* Ink on drafting paper by day, and a blueprint by night. Red is kept for mortar past its limit. */
:root {
  --radius: 5px;
  --font-heading: "Iowan Old Style", "Palatino Linotype", Georgia, "Liberation Serif", serif;
  --desk: light-dark(#f5f2ea, #11181f);
  --paper: light-dark(#fffefb, #17222c);
  --ink: light-dark(#23282d, #e6edf2);
  --pencil: light-dark(#66645e, #9cabb7);
  --rule: light-dark(#dcd7ca, #2e3e4c);
  --tile: light-dark(#e9dec7, #526372);
  --grout: light-dark(#9d9075, #8d9eac);
  --wet: light-dark(#8fb2c4, #4f93b8);
  --drying: light-dark(#e7b041, #d6a238);
  --late: light-dark(#c93f22, #f47a5c);
  --past-limit: color-mix(in srgb, var(--late) 60%, var(--paper));
  --better: light-dark(#22704a, #72cf9e);
  --away: light-dark(#a08bc4, #9a82c9);
  --crew: light-dark(#1f5673, #9fd2ee);
}

html, body {
  background: var(--desk);
  color: var(--ink);
  font-variant-numeric: tabular-nums;
}

h1, h2, h3, p, dl, dd, ol { margin: 0; }

.caption {
  color: var(--pencil);
  font: 600 0.7rem/1.4 var(--font-sans);
  letter-spacing: 0.07em;
  text-transform: uppercase;
}

.aside { color: var(--pencil); font-size: 0.82rem; }
