# Tiling Day Replay

A web page that replays an invented day of floor tiling, and shows which tiles went onto mortar that had been left too long. It's for showing a crew how a floor goes wrong hours before anyone can tell. It's written in Stet, whose pages are experimental, and it has only been tried in Chromium.

    stet run --watch                  # serves it, with Node 22.15 or later
    stet prove --thorough
    stet test --thorough --scripts
    stet release                      # writes the site to site/dist

## An open question

**Should a last tile be hurried even if it would still go down late?** The ticket for hurrying makes no exception, but a watching tiler must never lay a doubtful tile. The two clash when too little time is left even to hurry, as after a phone call. For now the older rule wins, and that tile's mortar is scraped up as before. So the watched example still has three scrapes for a single tile. Hurrying regardless would end it with 5 tiles at risk and a cost of $768, and not none and $630.

## Using it

- **Play the day,** or drag along the timeline. The page opens 3 h 5 min into the day, or at the finish if that's sooner, and ⏮ goes to the start. Each tiler has a marker, on the plan and beside their name, and two clocks: the age of their bucket, and how long their patch has lain uncovered. Turn off "Show risk" to see the floor as the crew does.
- **Select a red tile** to jump to the delay behind it, and then press "Watch it happen".
- **Replay it** with smaller patches, warmer air, the cuts made beforehand or the crew watching the clocks. All sixteen mixes are compared below the board, by tiles at risk, mortar wasted, finishing time and cost. Each card has an unwatched ending and its plan, with the watched twin beside it.
- **"Change them"** edits the room, the crew, the limits, the working times, the start, the times of the stops and the prices, and the browser keeps them. What's typed and not yet saved is kept too, until Cancel or Discard. A layout brings its usual size with it, unless you've given a size of your own. All of the figures are illustrative, and none is advice about a real mortar.
- **"How it works"** has the crew's habits, watching, the cost and the keyboard shortcuts.

## The rules that it keeps

**Mortar mixed always equals what is in buckets, on the floor or thrown away.** This is proved of the day's books after any event. So is that no amount is negative, and that each event moves just its own amount, from and to the places that it names. At any moment, the total is the sum of the mixes so far, the floor holds what was spread and not scraped up, and a dumped bucket is empty. That an event only uses mortar that's there is checked on every call. That the crew's tasks become the right events, with the right amounts, is only tested.

**A tile is flagged exactly when either clock had passed its limit as it was laid.** This is proved of every tile in the books. So is that each tile, patch and bucket is booked with the time, patch, bucket or tiler that its event gives, that nothing later clears a flag or restarts a clock, and that a day's limits are its job's, corrected for the air as set out below. Open mortar is proved to count as past its limit from just the second at which a tile laid on it would be flagged. That an event names the patch and bucket that the tiler really used is only tested, against stopwatches that follow each tiler. The plan replays the day's events, while the stories, the table and the cards read its closing books. It's proved that laying a tile books it alike in both, and only tested that the two agree in everything else.

**Any moment looks the same whether reached by playing, skipping or rewinding.** The page stores just the time, and works the books out afresh from the start of the day. It's proved that the playhead reaches the same second by any number of frames, of any lengths, as by one skip. That the page then looks the same is only tested: on the example and on generated jobs, with any mix of the switches, and with a tile selected or not.

**Selecting a doubtful tile jumps to the delay behind it.** It's proved that just the flagged tiles have a delay, that it's looked for on the right clock and in the day of the tiler who mixed the bucket, and that it's the hold-up that the rule below names, or else a task that ended as the clock started. So is that a hold-up comes with an overrun exactly when steady work alone passed that clock's limit, and that the overrun is the right length. It's only tested that a task always ends as the clock starts and is the mixing or the spreading, that the earliest of equal hold-ups is taken, that the page jumps to it, and that the story and the table show the overrun.

**The replays are compared by tiles at risk, mortar wasted, finishing time and cost.** It's proved that each of the sixteen mixes is there once, and is of the same job. So is that its tiles at risk are just those that its books have as laid late, that its waste is all that was mixed and is neither on the floor nor in a bucket, and that it finishes as its last task ends. Warmer air is proved to shorten both limits, and the other changes to leave them alone.

**A watching tiler never lays a doubtful tile.** This is proved of the whole day, for any job: with the switch on, every flagged tile, hurried or not, came from the bucket of a tiler who couldn't fit one tile from a just-mixed bucket. So is that just those tilers are listed as unable to watch. That the day ends, with each tile laid once, is only tested, and so is that the page names the tilers and the clocks.

**Only the last tile of a patch is ever hurried, and only by a watching tiler.** This is proved of the whole day, for any job: a hurried tile is all that's uncovered of its tiler's patch, the switch is on, and the limits aren't too short for them. The time that's worked out for it is proved to be three quarters of their laying time, rounded down. That the task lasts that long, and that the page names it and draws it as a tile being laid, are only tested.

**A cost always equals its three parts as shown, and no price changes what the crew do.** A cost is kept as its three rounded parts, and added up where it's needed. It's proved that each part is the exact figure to the nearest dollar, with halves going up, that a replay counts as cheapest just when none at its temperature costs less, and that other prices give the same tasks, events, books and finish. That the figures on the page add up, and that the marks are drawn on the right replays, are only tested.

**The crew keep to their habits.** These choices are proved one at a time:
- Everyone has the breaks, the first tiler takes the call, and the last unloads the delivery.
- Nobody stops before it's due, leaves a patch open for a break, or goes home with tiles or a bucket left.
- A tiler who has tiles left, and isn't making the cuts beforehand, takes the first in line of the stops that can be taken.
- A tiler who isn't watching, and has more to spread, dumps their bucket just when it's more than a quarter past its limit, or too low for the next tile. One who turns to an open patch scrapes it just when it has lain for more than twice its limit.
- A watching tiler hurries, scrapes and dumps just when the rules below say so, names the right clock, and only spreads for what would be laid in time.

That a whole day follows from those choices is only tested, on examples and generated jobs. There every tile is laid once, each stop is taken at the first chance, each task takes its time, the saw has one user at a time and the work ends. That an unwatched day is as it was before there was a switch is tested in the same way. Setting out the room is only tested too, and so is that moving the start and the stops together just moves the day.

**Each doubtful tile can be seen and pressed, and each tiler told apart.** It's proved that the place worked out for a sliver's tag is within its own tile's row and column, and that no two tilers are given the same marker. That every thin tile gets a tag, that it's large enough, that no part of the room covers it, and that tags and markers are drawn where they belong are only tested. A tiler's marker can stand over a tile for a moment, but lets a click through.

The proofs say nothing about a call that panics or never ends, and none covers what's drawn. So page tests read back the markers, the figures, the plan, the timeline, the stories and the comparison. No test reads a color, so the timeline's two reds were checked by eye.

## What was decided

- A bucket's clock starts when the mixing ends, and a patch's when the spreading ends. So the mortar spread first is a little older than its clock, but the riskiest tiles go onto the mortar spread last. A tile is laid at the end of its laying, and one that's laid exactly on a limit is sound.
- The delay behind a tile is looked for on the clock that ran out first, or on the patch's if both ran out in the same second. It's the longest saw trip, stop or scraping that began while that clock was within its limit or right on it, and the earliest if several are as long. If there's none, or steady work alone would have overrun by more, the size of the patch or the bucket is blamed.
- Steady work is the clock's reading, less every hold-up between its start and the laying. If a hold-up is blamed, and steady work was past the limit and not just on it, the story and the table add that the patch or the bucket was too big, and by how long.
- On the timeline, a clock that's past its limit has the plan's paler red for "Past limit", and a tile laid too late has the full red.
- Markers show the tilers' initials if those are all different capitals from A to Z, and otherwise 1, 2 and 3.
- Smaller patches are half the size, rounded up. Warmer air is 10 °C more. Each degree above 20 °C takes 3% off the limits and each below adds 3%, to the nearest minute. Cuts made beforehand take the whole crew's time before the first mix.
- The day starts between 05:00 and 12:00, and each stop falls due between 05:00 and 20:00, to the minute. A stop has to be due after the start, unless its length is 0. The example, and a job that was saved without these times, start at 08:00, with the call at 09:10, coffee at 10:00, the delivery at 10:50 and lunch at 12:00.
- A tiler with several stops due takes the earliest due of those that can be taken, and on a tie the order is call, coffee, delivery, lunch. A break waits for the patch to be covered, without holding back a call or a delivery. A tiler whose last tile is down takes no more stops.
- Stops go by the time of day, so a replay's figures have some luck in them. A precaution can make a day worse, since it changes what the crew are doing when a stop falls due. Moving the start and all four stops by the same amount moves the whole day by that amount, and changes nothing else.
- Tiles are set out from the top left corner, and even a 1 cm sliver at the far wall is cut and laid. A doubtful tile that's too thin to see gets a small red tag, which spreads over the wall or the fixture that it was cut for.

## Watching the clocks

A watching tiler never lays a doubtful tile, and every day still ends with each tile laid once. The switch is off at first.

- A tile's allowance is the tiler's laying time plus 20%, rounded down to the second. No stop or saw trip is foreseen, and exactly on a limit is in time.
- Before spreading, they drop tiles from the end of the usual patch until all of it would be laid within both limits, after setting up and spreading. If that leaves no tile, they dump the bucket.
- Before each tile and each saw trip, they scrape up what's uncovered if one allowance from now would be past either limit. Those tiles are spread for again, and cut tiles stay cut. Stops that can be taken still come first, and a break waits for the patch to be covered or scraped.
- If that would scrape up just one tile, which needs no trip to the saw, they hurry it down instead, so long as it would then be within both limits. That takes three quarters of their laying time, rounded down to the second, however awkward the tile is. The diary lists it, and in every other way it's a tile being laid. Only the last tile of a patch is ever hurried, and only by a watching tiler.
- Such a scrape, hurry or dump names the clock that runs out first, or the patch's on a tie. For a dump that's always the bucket's. A bucket that's too low for the next tile names no clock, however old it is, and nor does one that's left over.
- A tiler who couldn't fit one tile from a just-mixed bucket keeps the usual habits all day, and names no clocks. "By the end" and that replay's card say that the limits are too short for them.

## What a day costs

No price changes what the crew do, and a cost always equals its three parts as shown.

- A tiler's hour is $0 to $200 and lifting a tile $0 to $500, in whole dollars. A kilo of mortar is $0 to $20, to the cent. The example, and a job that was saved without prices, have $40, $25 and $1.20.
- Wages run from the start to the end of each tiler's own last task, less any lunch that they took. Mortar is all that was mixed, and lifting counts every tile at risk. Each part is rounded once, for the whole crew, to the nearest dollar with halves going up.
- The cheapest of the eight replays at each temperature is marked, by the whole dollars that are shown, or all of those that tie.
- Saving a change of prices alone leaves the time, the playing and the selected tile as they were, in this tab and in any other.

## Limits

This is one day's replay, so a long job runs on through the night, with no more breaks. One tiler in the largest kitchen, with 30 cm tiles, finishes at 07:34 on day 2. Those hours are all paid at the one rate. A watching tiler mixes the usual batch even if they can only use a little of it, so very short limits waste tons.

## The code

site/src/rules/ has the rules, with no vars or views. Start with ledger.stet, and then crew.stet and watching.stet. site/src/replay.stet has the state, and site/src/views/ draws it.

The page uses Stet's look, data_table, zoomable, dialog, drafts, tooltips, shortcuts and icons. It leaves out panes, since the board sizes itself to the window, tabs, since the replays are meant to be seen together, and menus, since a plain select does for the speed. The replays are cards and not a data_table, since each pair shares a plan, and sorting would part the twins.
