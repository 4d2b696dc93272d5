.job { width: min(48rem, 100vw - 1.5rem); max-width: none; }
form { max-width: none; gap: 1rem; }
fieldset { display: grid; grid-template-columns: repeat(auto-fill, minmax(8rem, 1fr)); align-items: start; gap: 0.6rem; margin: 0; }
.crew { grid-template-columns: repeat(auto-fill, minmax(17rem, 1fr)); }
.tiler { display: grid; grid-template-columns: 1fr 1fr auto; align-items: start; gap: 0.6rem; }
.tiler button { margin-top: 1.6rem; }
.add { justify-self: start; }
input, select { width: 100%; min-width: 0; }
.restore { margin-right: auto; }
