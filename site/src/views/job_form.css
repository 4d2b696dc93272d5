.job { width: min(66rem, 100vw - 1.5rem); max-width: none; }
form { max-width: none; gap: 0.8rem; background: inherit; }
fieldset { display: grid; grid-template-columns: repeat(auto-fill, minmax(8rem, 1fr)); align-items: start; gap: 0.6rem; margin: 0; }
.crew, .prices { grid-template-columns: repeat(auto-fill, minmax(17rem, 1fr)); }
.tiler { display: grid; grid-template-columns: 1fr 1fr auto; align-items: start; gap: 0.6rem; }
.tiler button { margin-top: 1.6rem; }
.add { place-self: end start; }
input, select { width: 100%; min-width: 0; }
.restore { margin-right: auto; }

/* Save and Cancel stay in view when messages make the form too long for the window, and a field
   that takes the focus scrolls far enough for its message to clear them. */
.job { padding-bottom: 0; scroll-padding-block: 4rem 11rem; }
footer { position: sticky; bottom: 0; padding-bottom: 1rem; background: inherit; }

/* The scrolling comes before the message does, so the last row keeps room for one. */
.prices > div:last-child { min-height: 6.2rem; }
