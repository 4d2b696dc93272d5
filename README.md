# Tiling Day Replay

A web page that replays an invented day of floor tiling, and shows which tiles went onto mortar that had been left too long. It's for showing a crew how a floor goes wrong hours before anyone can tell. It's written in Stet, whose pages are experimental, and it has only been tried in Chromium.

    stet run --watch                  # serves it, with Node 22.15 or later
    stet prove --thorough
    stet test --thorough --scripts
    stet release                      # writes the site to site/dist

The released site has no program behind it, but it needs a web host, and won't open from a file.

## Using it

- **Play the day,** or drag along the timeline. The page opens 3 h 5 min into the day, or at the finish if that's sooner, and ⏮ goes to the start. Each tiler has a marker, on the plan and beside their name, and two clocks: the age of their bucket, and how long their patch has lain uncovered. Turn off "Show risk" to see the floor as the crew does.
- **Select a red tile** to jump to the delay behind it, and then press "Watch it happen".
- **Replay it** with smaller patches, warmer air, the cuts made beforehand or the crew watching the clocks. All sixteen mixes are compared below the board, by tiles at risk, mortar wasted, finishing time and cost. Each card has an unwatched ending and its plan, with the watched twin beside it.
- **"Change them"** edits the room, the crew, the limits, the working times, the start, the times of the stops and the prices, and the browser keeps them. What's typed and not yet saved is kept too, until Cancel or Discard. A layout brings its usual size with it, unless you've given a size of your own. All of the figures are illustrative, and none is advice about a real mortar.
- **"How it works"** has the crew's habits, watching, the cost and the keyboard shortcuts.

## The rules that it keeps

The program invents a day as a list of each tiler's tasks, and keeps a record of every bucket, patch and tile. "Proved" means that the compiler has checked a rule for every input. "Only tested" means that it was tried on examples, and mostly on generated jobs too. All of the rules share three gaps:

- **What the page shows is only tested.** Tests read back the figures, the plan, the timeline, the stories and the comparison. None reads a color, so the timeline's two reds were checked by eye.
- **That the day is written down correctly is only tested.** That means that each task is listed as it was done, and that the record gets the right bucket, patch and amount of mortar. The diary, the delays and the wages rely on that list, and the flags and the waste on that record. The plan uses a copy of the record that's rebuilt for each moment, and the tests compare the two.
- **That the day always ends is only tested,** and so is that each tile is laid once. A proof says nothing about code that crashes or never finishes.

**Mortar mixed always equals what is in buckets, on the floor or thrown away.**
- Proved: it holds at every moment, and no amount is negative. Mixing, spreading, scraping and dumping each move just their own mortar, and a dumped bucket is empty.
- Checked on every call: nobody uses mortar that isn't there.

**A tile is flagged exactly when either clock had passed its limit as it was laid.**
- Proved: it holds for every tile, by the job's limits as corrected for the air. Nothing later clears a flag or restarts a clock. Uncovered mortar counts as past its limit just when a tile laid on it would be flagged.

**Any moment looks the same whether reached by playing, skipping or rewinding.** The page works each moment out afresh from the start of the day.
- Proved: playing reaches the same second as skipping, however smoothly it plays.
- Only tested: the page then looks the same.

**Selecting a doubtful tile jumps to the delay behind it.**
- Proved: every flagged tile has a delay, and no other tile has. It's on the clock that ran out first, and is one of that tiler's own tasks. It's the hold-up that "What was decided" names, or else the task that ended as the clock started. The tile's own laying is found too long just when the patch's clock ran out first and the laying took longer than the patch's limit. Otherwise, beside a hold-up, the patch or the bucket is called too big just when steady work alone passed the limit. Each is by the right length of time.
- Only tested: the task that ended as the clock started is the mixing or the spreading, and the earliest of equal hold-ups is taken.

**The replays are compared by tiles at risk, mortar wasted, finishing time and cost.**
- Proved: each of the sixteen is there once, and is of the same job. Its tiles at risk are just those laid late, its waste is all the mortar that's neither on the floor nor in a bucket, and it finishes as its last task ends. Warmer air shortens both limits, and the other switches leave them alone.

**A watching tiler never lays a doubtful tile.**
- Proved: with the switch on, a tile is only flagged if its tiler couldn't fit even one tile from a just-mixed bucket. Just those tilers are listed as unable to watch.

**Only the last tile of a patch is ever hurried, and only by a watching tiler.**
- Proved: only a watching tiler hurries, and while they do, that tile is all that's uncovered of their patch. The time that's worked out for it is three quarters of their laying time, rounded down.
- Only tested: the hurry lasts that long, and no other tile is listed as hurried.

**A cost always equals its three parts as shown, and no price changes what the crew do.**
- Proved: each part is the exact figure to the nearest dollar, with halves going up. A replay counts as cheapest just when none at its temperature costs less. Other prices give the very same day.
- Only tested: the cost that's shown is the sum of the parts.

**The crew keep to their habits.** Each of these choices is proved by itself:
- Everyone has the breaks, the first tiler takes the call, and the last unloads the delivery.
- Nobody stops before it's due, leaves a patch open for a break, or goes home with tiles or a bucket left.
- A tiler with tiles left takes the earliest due of the stops that can be taken, once any cuts beforehand are made.
- A tiler who isn't watching, and has more to spread, dumps a bucket just when it's more than a quarter past its limit, or too low for the next tile. They scrape up a patch just when they find that it has lain for more than twice its limit.
- A watching tiler hurries, scrapes and dumps just when "Watching the clocks" says so, names the right clock, and only spreads for what would be laid in time.

It's only tested that a whole day follows from those choices, that each task takes its time, and that tilers take turns at the saw. So is the setting out of the room, that an unwatched day is as it was before there was a switch, and that moving the start and the stops together just moves the day.

**Each doubtful tile can be seen and pressed, and each tiler told apart.**
- Proved: no two tilers get the same marker, and the red tag for a thin tile keeps to that tile's row and column.
- Only tested: every thin doubtful tile gets a tag that's large enough, and no wall or fixture covers it.
- A marker can stand over a tile that isn't selected, and lets a click through.

**Once the selected tile is down, no marker covers any of it or of its tag.** Its outline runs outside both, so its red and its marks show.
- Proved: given the area to keep clear, no marker is left in it, none is lost, and only those that were in it move.
- Only tested: that area takes in the tile and its tag. A marker that makes way stays beside the tile, on the plan and off the other markers.

**"Watch it happen" plays with the lesson in view.** This is only tested, at the corners of each layout.
- In any window of at least 768 by 600, the whole plan, every tiler's two clocks and the time of day fit in view together, with or without a story, and "Watch it happen" scrolls to them.
- In a smaller window, down to 390 by 844, it scrolls to the plan and the clocks of that tile's tiler.

**A zoomed plan shows the tile that's selected or watched.** This is only tested.
- If any of that tile or its tag is outside the frame, the plan moves to put it as near the middle as it can, at the same zoom. Otherwise nothing moves. The zoom buttons stand outside the frame.
- The plan and the page move once, at the selection or as the watching starts. If you then drag, zoom or scroll away, they stay where you put them.

**A swipe that scrolls the page leaves the time, the playing and the selected tile as they were.** This is only tested, with emulated touch. On the timeline, a finger sets the time as it lifts from a tap, or once it has slid 20 px along.

## What was decided

- A bucket's clock starts when the mixing ends, and a patch's when the spreading ends. So the mortar spread first is a little older than its clock, but the riskiest tiles go onto the mortar spread last. A tile is laid at the end of its laying, and one that's laid exactly on a limit is sound.
- The delay behind a tile is looked for on the clock that ran out first, or on the patch's if both ran out in the same second. It's the longest saw trip, stop or scraping that began while that clock was within its limit or right on it, and the earliest if several are as long. If there's none, or steady work alone would have overrun by more, the size of the patch or the bucket is blamed.
- Steady work is the clock's reading, less every hold-up between its start and the laying. If a hold-up is blamed, and steady work was past the limit and not just on it, the story and the table add that the patch or the bucket was too big, and by how long.
- If the patch's clock ran out first, and the tile's own laying took longer than the patch's limit and not just as long, no smaller patch would have saved it. The story and the table then say by how long, and don't blame the patch's size. Selecting the tile still jumps to the task that's named above.
- In a window under 1120 px wide, a story goes above the plan, and the crew go beside the plan or under it. Selecting a tile shows its whole story and as much of the rest as fits. "Watch it happen" lets the story scroll off the top if it has to.
- On the timeline, a clock that's past its limit has the plan's paler red for "Past limit", and a tile laid too late has the full red.
- Markers show the tilers' initials if those are all different capitals from A to Z, and otherwise 1, 2 and 3.
- Smaller patches are half the size, rounded up. Warmer air is 10 °C more. Each degree above 20 °C takes 3% off the limits and each below adds 3%, to the nearest minute. Cuts made beforehand take the whole crew's time before the first mix.
- The day starts between 05:00 and 12:00, and each stop falls due between 05:00 and 20:00, to the minute. A stop has to be due after the start, unless its length is 0. The example, and a job that was saved without these times, start at 08:00, with the call at 09:10, coffee at 10:00, the delivery at 10:50 and lunch at 12:00.
- A tiler with several stops due takes the earliest due of those that can be taken, and on a tie the order is call, coffee, delivery, lunch. A break waits for the patch to be covered, without holding back a call or a delivery. A tiler whose last tile is down takes no more stops.
- Stops go by the time of day, so a replay's figures have some luck in them. A precaution can make a day worse, since it changes what the crew are doing when a stop falls due. Moving the start and all four stops by the same amount moves the whole day by that amount, and changes nothing else.
- Tiles are set out from the top left corner, and even a 1 cm sliver at the far wall is cut and laid. A doubtful tile that's too thin to see gets a small red tag, which spreads over the wall or the fixture that it was cut for.

## Watching the clocks

A watching tiler never lays a doubtful tile, and every day still ends with each tile laid once. The switch is off at first.

- A tile's allowance is the tiler's laying time plus 20%, rounded down to the second. No stop or saw trip is foreseen, and exactly on a limit is in time.
- Before spreading, they drop tiles from the end of the usual patch until all of it would be laid within both limits, after setting up and spreading. If that leaves no tile, they dump the bucket.
- Before each tile and each saw trip, they scrape up what's uncovered if one allowance from now would be past either limit. Those tiles are spread for again, and cut tiles stay cut. Stops that can be taken still come first, and a break waits for the patch to be covered or scraped.
- If that would scrape up just one tile, which needs no trip to the saw, they hurry it down instead, so long as it would then be within both limits. One that would be late even if hurried is scraped up. Hurrying takes three quarters of their laying time, rounded down to the second, however awkward the tile is. The diary lists it, and in every other way it's a tile being laid. Only the last tile of a patch is ever hurried, and only by a watching tiler.
- Such a scrape, hurry or dump names the clock that runs out first, or the patch's on a tie. For a dump that's always the bucket's. A bucket that's too low for the next tile names no clock, however old it is, and nor does one that's left over.
- A tiler who couldn't fit one tile from a just-mixed bucket keeps the usual habits all day, and names no clocks. "By the end" and that replay's card say that the limits are too short for them.

## What a day costs

No price changes what the crew do, and a cost always equals its three parts as shown.

- A tiler's hour is $0 to $200 and lifting a tile $0 to $500, in whole dollars. A kilo of mortar is $0 to $20, to the cent. The example, and a job that was saved without prices, have $40, $25 and $1.20.
- Wages run from the start to the end of each tiler's own last task, less any lunch that they took. Mortar is all that was mixed, and lifting counts every tile at risk. Each part is rounded once, for the whole crew, to the nearest dollar with halves going up.
- The cheapest of the eight replays at each temperature is marked, by the whole dollars that are shown, or all of those that tie.
- Saving a change of prices alone leaves the time, the playing and the selected tile as they were, in this tab and in any other.

## Limits

This is one day's replay, so a long job runs on through the night, with no more breaks. One tiler in the largest kitchen, with 30 cm tiles, finishes at 07:34 on day 2. Those hours are all paid at the one rate. A watching tiler mixes the usual batch even if they can only use a little of it, so very short limits waste tons.

## The code

site/src/rules/ has the rules, with no vars or views. Start with ledger.stet, and then crew.stet and watching.stet. site/src/replay.stet has the state, and site/src/views/ draws it.

The page uses Stet's look, data_table, zoomable, dialog, drafts, tooltips, shortcuts and icons. It leaves out panes, since the board sizes itself to the window, tabs, since the replays are meant to be seen together, and menus, since a plain select does for the speed. The replays are cards and not a data_table, since each pair shares a plan, and sorting would part the twins.
