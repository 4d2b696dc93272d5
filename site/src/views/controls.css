.controls { display: flex; flex-wrap: wrap; align-items: center; gap: 0.4rem 0.9rem; }
.play { min-width: 6.2rem; }
.skips { display: flex; }

/* The margin keeps it in the window if a line above it wraps as the day plays. */
time { font-size: 1.7rem; font-weight: 500; line-height: 1; scroll-margin-bottom: 3rem; }
select { width: auto; }
