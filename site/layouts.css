/* Every media query is in this file. There are four layouts.

   Layout          Window                         The crew are        A story is
   Three columns   70rem (1120 px) or wider       left of the plan    right of the plan
   Two columns     45rem to 70rem, on its side    left of the plan    above them
   One column      45rem to 70rem, upright        under the plan      above the plan
   Phone           under 45rem (720 px)           under the plan      above the plan

   In each of them the plan, the clocks and the time of day have to be in view together, so nothing
   may come between them, and the plan only gets the height that the rest leave. layout.tests tries
   the corners of each layout.

   This file is loaded before the views' own sheets. So a selector here names an outer element too,
   in order to outweigh theirs. */

.board .switches { grid-area: switches; }
.board .story { grid-area: story; }
.board .plan { grid-area: plan; }
.board .tilers { grid-area: crew; }
.board .player { grid-area: player; }
.board .findings { grid-area: findings; }
.board .totals { grid-area: totals; }
.board .diary { grid-area: diary; }

/* THREE COLUMNS */
@media (width >= 70rem) {
  /* The first column has room for a task that names its clock. */
  .board {
    grid-template-columns: 20rem minmax(0, 1fr) 20rem;
    grid-template-areas:
      "switches switches switches"
      "crew     plan     findings"
      "player   player   player";
  }

  /* A long story scrolls, so that the timeline never moves under the pointer. */
  .board .findings { contain: size; overflow-y: auto; border-left: 1px solid var(--rule); }
}

/* TWO COLUMNS. A window on its side has no height for the crew under the plan. */
@media (45rem <= width < 70rem) and (orientation: landscape) {
  .board {
    grid-template-columns: 20rem minmax(0, 1fr);
    grid-template-areas:
      "switches switches"
      "story    story"
      "crew     plan"
      "player   player"
      "totals   diary";
  }

  .board .totals { align-content: start; border-right: 1px solid var(--rule); border-bottom: 0; }
}

/* THREE COLUMNS AND TWO COLUMNS, where the crew are beside the plan */
@media (width >= 70rem), (width >= 45rem) and (orientation: landscape) {
  /* The board should fill a projector's screen, and still fit on a small laptop's. */
  html { font-size: clamp(87.5%, min(1.8vh, 1.12vw), 150%); }

  /* These are the heights of all that's above and below the drawing, as measured in three columns,
     where the whole board has to fit the window. If you add a line there, add its height here. */
  .board {
    --masthead: 4.5rem;
    --switches: 3.5rem;
    --notice: 0rem;
    --plan-key: 2.25rem;
    --player: 11.75rem;
    --spare: 1.5rem;
    --above-drawing: calc(var(--masthead) + var(--switches) + var(--notice));
    --below-drawing: calc(var(--plan-key) + var(--player) + var(--spare));
  }

  /* The switches get one more line when the limits are too short for someone to watch the clocks. */
  .board:has(.too-short) { --notice: 1.2rem; }
  .board .drawing { max-height: max(24rem, 100dvh - var(--above-drawing) - var(--below-drawing)); }

  .board .tilers { grid-auto-flow: row; grid-auto-rows: 1fr; border-top: 0; border-right: 1px solid var(--rule); }
  .tilers article { gap: 1.2vh; padding-block: 1.3vh; }
  .tilers .doing { min-height: 0; font-size: 0.92rem; }

  /* Three tilers only fit beside the plan with each figure on the line of its title. */
  .tilers:has(article:nth-child(3)) {
    & article { gap: 0.3rem; padding-block: 0.5rem; }
    & h3 { grid-area: 1 / 1 / 2 / -1; align-self: center; letter-spacing: 0; }
    & .age { grid-row: 1; justify-self: end; font-size: 1.25rem; }
  }
}

/* ONE COLUMN AND PHONE, where the crew are under the plan */
@media (width < 45rem), (width < 70rem) and (orientation: portrait) {
  .board {
    grid-template-columns: minmax(0, 1fr);
    grid-template-areas: "switches" "story" "plan" "crew" "player" "totals" "diary";
  }

  /* These are the heights from the drawing down to the time of day, as measured on a phone. If you
     add a line there, add its height here. What's above the drawing can scroll off the top. */
  .board {
    --plan-key: 6.5rem;
    --tilers: 17.5rem;
    --controls: 5rem;
    --below-drawing: calc(var(--plan-key) + var(--tilers) + var(--controls));
  }

  .board .drawing { max-height: max(12rem, 100dvh - var(--below-drawing)); }
}

/* ALL BUT THREE COLUMNS */
@media (width < 70rem) {
  body main { padding-inline: 0.6rem; }

  /* The totals, the story and the diary each take their own place on the board. */
  .board .findings { display: contents; }
  .board :is(.story, .player) { border-bottom: 1px solid var(--rule); }

  .board .ending { flex-basis: 100%; }
  .board .ending h2 { flex: none; width: 5.5rem; }
  .board .ending .figures { flex: 1; grid-template-columns: repeat(4, 1fr); }
  .chapter .comparison { grid-template-columns: repeat(2, minmax(0, 1fr)); }
}

/* ALL BUT PHONE */
@media (width >= 45rem) {
  /* The zoom buttons stand beside the frame, or they could cover a tile or its tag. */
  .board .plan-viewer { margin-right: -0.75rem; padding-right: 2.25rem; }
  .board .plan :has(> button) { flex-direction: column; }
  .board .plan button { width: 1.5rem; min-width: 0; height: 1.5rem; min-height: 0; padding: 0; }
}

/* PHONE */
@media (width < 45rem) {
  .board .switches { display: grid; grid-template-columns: repeat(2, 1fr); align-items: start; gap: 0.5rem 0.3rem; }
  .board .switches > h2, .board .ending { grid-column: 1 / -1; width: 100%; }
  .board .switches label { font-size: 0.82rem; }
  .board .ending h2 { width: 3.6rem; }
  .board .ending .figures { grid-template-columns: repeat(2, 1fr); }
  .chapter .comparison { grid-template-columns: minmax(0, 1fr); }

  /* The zoom buttons stand under the frame. */
  .board .plan { padding-inline: 0.25rem; }
  .board .plan-viewer { padding-bottom: 3rem; }

  .tilers article { gap: 0.4rem; padding-block: 0.5rem; }
  .tilers .doing { font-size: 0.82rem; }
  .tilers .clock { grid-template-columns: 1fr; grid-template-rows: auto auto auto 1.1rem 1.1rem; }

  /* Three tilers only fit across a phone in smaller type. */
  .tilers:has(article:nth-child(3)) {
    & article { padding-inline: 0.35rem; }
    & h2 { font-size: 0.95rem; }
    & .doing { min-height: 3lh; }
    & h3 { font-size: 0.62rem; letter-spacing: 0; }
    & .age { font-size: 1.2rem; }
    & :is(.doing, .aside, small) { font-size: 0.68rem; }
  }

  .board .hours span:nth-child(even) { visibility: hidden; }
}
