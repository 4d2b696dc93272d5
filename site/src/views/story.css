section { display: grid; gap: 0.5rem; padding: 0.7rem 1rem; font-size: 0.86rem; outline: none; }
header { display: flex; align-items: center; gap: 0.25rem; }
h2 { margin-right: auto; font-size: 1.2rem; }
strong { color: var(--late); }
.hint { padding: 0.4rem 0.7rem; background: var(--desk); border-radius: var(--radius); }
.remark { display: block; }

/* The entries hang on a thread, and each bead fills once its time has come. */
ol { padding: 0; list-style: none; }
li { position: relative; margin: 0 0 0 4px; border-left: 1px solid var(--rule); }
li::before { content: ""; position: absolute; top: 0.6rem; left: -4.5px; padding: 3px; border: 1px solid var(--ink); border-radius: 50%; background: var(--paper); }
li.reached::before { background: var(--ink); }
li button { display: flex; align-items: baseline; justify-content: start; gap: 0.5rem; width: 100%; padding: 0.2rem 0 0.2rem 0.8rem; font: inherit; text-align: start; cursor: pointer; }
li button:hover { background: var(--desk); }
time { flex: none; color: var(--pencil); }
