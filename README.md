# Tiling Day Replay

A web page that replays an invented day of floor tiling, and shows which tiles went onto mortar that had been left too long. It's for showing a crew how a floor goes wrong hours before anyone can tell. It's written in Stet, whose pages are experimental, and it has only been tried in Chromium.

    stet run --watch                  # serves it, with Node 22.15 or later
    stet prove --thorough
    stet test --thorough --scripts
    stet release                      # writes the site to site/dist

## Using it

- **Play the day,** or drag along the timeline. The page opens at 11:05, and ⏮ goes to the start. Each tiler has two clocks: the age of their bucket, and how long their patch has lain uncovered. Turn off "Show risk" to see the floor as the crew does.
- **Select a red tile** to jump to the delay behind it, and then press "Watch it happen".
- **Replay it** with smaller patches, warmer air or the cuts made beforehand. All eight mixes are compared below the board, by tiles at risk, mortar wasted and finishing time.
- **"Change them"** edits the room, the crew, the limits and the working times, and the browser keeps them. All of these are illustrative, and none is advice about a real mortar.
- **"How it works"** has the crew's habits and the keyboard shortcuts.

## The rules that it keeps

**Mortar mixed always equals what is in buckets, on the floor or thrown away.** This is proved of the day's books after any event. So is that no amount is negative, and that the total is the sum of the mixes so far.

**A tile is flagged exactly when either clock had passed its limit as it was laid.** This is proved of every tile in the books. So is that the books hold the times of the events, and that nothing later clears a flag or restarts a clock. That a tile is booked to the right patch and bucket is only tested, against stopwatches that follow each tiler.

**Any moment looks the same whether reached by playing, skipping or rewinding.** The page stores just the time, and works the books out afresh from the start of the day. It's proved that playing for two frames of any length reaches the same second as one skip. That the page then looks the same is only tested.

Also proved:
- Warmer air shortens both limits, and the other two changes leave them alone.
- Open mortar counts as past its limit from just the second at which a tile laid on it would be flagged.
- The search for a hold-up finds the longest one that began in the stretch that it's given. Choosing that stretch, and so the delay that's blamed, is only tested.

That an event only uses mortar that's there is checked on every call.

Only tested, on examples and generated jobs: setting out the room, and the invented day itself, in which every tile is laid once, the saw has one user at a time and the work ends. No proof covers what's drawn, so page tests read back the figures, the plan, the timeline, the stories and the comparison.

## What was decided

- A bucket's clock starts when the mixing ends, and a patch's when the spreading ends. A tile is laid at the end of its laying, and one that's laid exactly on a limit is sound.
- The delay behind a tile is looked for on the clock that ran out first, or on the patch's if both ran out in the same second. It's the longest saw trip, stop or scraping that began while that clock was within its limit or right on it, and the earliest if several are as long. If there's none, or steady work alone would have overrun by more, the size of the patch or the bucket is blamed.
- Smaller patches are half the size, rounded up. Warmer air is 10 °C more, and each degree above 20 °C takes 3% off the limits. Cuts made beforehand take the whole crew's time before the first mix.
- A precaution can make a day worse, since it changes what the crew are doing when a stop falls due.
- Some times are fixed: the start at 08:00, when each stop falls due, a minute to line up a patch, and the time to wash or scrape. A job that's too large for one day runs on through the night.

## The code

site/src/rules/ has the rules, with no vars or views. Start with ledger.stet, and then crew.stet. site/src/replay.stet has the state, and site/src/views/ draws it.

The page uses Stet's look, data_table, zoomable, dialog, tooltips, shortcuts and icons. It leaves out panes, since the board sizes itself to the window, tabs, since the replays are meant to be seen together, and menus, since a plain select does for the speed.
