# Tiling Day Replay

This web page replays an invented day of floor tiling, and shows which tiles went onto mortar that had been left too long. A contractor plays it to her crew, so that they see how a floor goes wrong hours before anyone can tell. All of its figures are illustrative, and none is advice about a real mortar.

## An example

1. Run `stet run --watch`, which needs Node 22.15 or later, and open the address that it prints. The page opens at 11:05:00, and "By the end" reads 31 tiles at risk, 3.6 kg wasted, a finish at 14:52 and a cost of $1,363.
2. Press the red tile A11, in the top row. The replay jumps to 08:12:00, and a story blames Dev's "Saw trip with 3 tiles", which lost 12 min 10 s.
3. Press "Watch it happen". The day plays until A11 is laid at 08:32:30. Dev's patch has then lain uncovered for 20 min 30 s, and its limit is 20 min.
4. Turn on "Cuts beforehand" to replay the day with the cutting done first. It now ends with 8 tiles at risk, 2.6 kg wasted, a finish at 14:31 and a cost of $778.

You can also play the day or drag along its timeline, and turn off "Show risk" to see the floor as the crew does. "Change them" edits the room, the crew, the times and the prices. "How it works" lists the keyboard shortcuts.

## Checking and releasing it

    stet prove --thorough
    stet test --thorough --scripts    # takes about 20 minutes
    stet release                      # writes the site to site/dist

The released site has no program behind it, but it needs a web host, and won't open from a file. It's written in Stet, whose pages are experimental, and it has only been tried in Chromium.

## The rules, and how they're checked

The rules in bold must always hold. "Proved" means that the compiler has checked a rule for every input. "Only tested" means that it was tried on examples, and mostly on generated jobs too. A rule that isn't called proved is only tested, and all of the proofs share three gaps:

- What the page shows is only tested, and its colors were only checked by eye.
- The program invents a day as a list of each tiler's tasks, and a record of every bucket, patch and tile. The proofs start from those, and it's only tested that they're written down correctly, and that the plan's copy of the record agrees.
- It's only tested that the day always ends, with each tile laid once.

### The mortar and its clocks

**Mortar mixed always equals what is in buckets, on the floor or thrown away.** It's proved that this holds at every moment, with no negative amount, and that mixing, spreading, scraping and dumping each move just their own mortar. That nobody uses mortar that isn't there is checked on every call.

**A tile is flagged exactly when either clock had passed its limit as it was laid.** This is proved, by the job's limits as corrected for the air, and so is that nothing later clears a flag or restarts a clock. It's also proved that uncovered mortar counts as past its limit just when a tile laid on it would be flagged.

- A bucket's clock starts when the mixing ends, and a patch's when the spreading ends. A tile is laid at the end of its laying.
- Exactly on a limit is in time. If both clocks run out in the same second, the patch's counts as the first.
- Each degree above 20 °C takes 3% off both limits, and each below adds 3%, to the nearest minute.

### The day and the crew

- Tiles are set out from the top left corner, and even a 1 cm sliver is cut and laid. The tilers take turns at one saw.
- The day starts between 05:00 and 12:00, and each stop falls due between 05:00 and 20:00, to the minute. A stop has to be due after the start, unless its length is 0.
- A tiler whose last tile is down takes no more stops. A long job runs on through the night, with no more breaks.

Each of these choices is proved by itself. It's only tested that a whole day follows from them, and that each task takes its time.

- Everyone has coffee and lunch, the first tiler takes the call, and the last unloads the delivery.
- A tiler with tiles left takes the earliest due of the stops that can be taken, once any cuts beforehand are made. On a tie, the order is call, coffee, delivery, lunch. A break waits for the patch to be covered or scraped up, without holding back a call or a delivery.
- Nobody stops before it's due, or goes home with tiles or a bucket left.
- A tiler who isn't watching the clocks, and has more to spread, dumps a bucket just when it's more than a quarter past its limit, or too low for the next tile. They scrape up a patch just when they find that it has lain for more than twice its limit.

### Watching the clocks

**A watching tiler never lays a doubtful tile.** The switch is off at first. A tiler who couldn't fit one tile from a just-mixed bucket can't watch, and keeps the usual habits all day. "By the end" and that replay's card say that the limits are too short for them. It's proved that only such tilers lay a doubtful tile with the switch on, and that just they are listed.

**Only the last tile of a patch is ever hurried, and only by a watching tiler.** This is proved of each task while it's under way.

- They allow their laying time plus 20% for a tile, rounded down to the second, and foresee no stop or saw trip.
- Before spreading, they drop tiles from the end of the usual patch until all of it would be laid within both limits, after setting up and spreading. If that leaves no tile, they dump the bucket.
- Before each tile and each saw trip, they scrape up what's uncovered if one allowance from now would be past either limit. Stops that can be taken still come first. Those tiles are spread for again, and cut tiles stay cut.
- If that's just one tile, which needs no trip to the saw, they hurry it down instead, unless even that would be late. Hurrying takes three quarters of their laying time, rounded down to the second, however awkward the tile is. The diary lists it, and in every other way it's a tile being laid.
- Such a scrape, hurry or dump names the clock that runs out first, which for a dump is the bucket's. A bucket that's left over, or too low for the next tile, names none, and nor does a tiler who isn't watching.
- They mix the usual batch even if they can only use a little of it, so very short limits waste tons.

It's proved that they hurry, scrape and dump just then, name the right clock, and only spread for what would be laid in time. The time that's worked out for a hurry is proved too, and it's only tested that the task lasts that long.

### What a tile is blamed on

**Selecting a doubtful tile jumps to the delay behind it.** The delay is looked for on the clock that ran out first. A hold-up is a saw trip, a stop or a scraping, and steady work is the clock's reading less every hold-up between its start and the laying.

- The delay is the longest hold-up that began while the clock was in time, and the earliest if several are as long. If steady work alone passed the limit too, the story and the table add that the patch or the bucket was too big, and by how long.
- If there's no such hold-up, or steady work overran by longer than it lasted, the size of the patch or the bucket is blamed. The delay is then the spreading or the mixing.
- If the patch's clock ran out first, and the tile's own laying took longer than the patch's limit, no smaller patch would have saved it. The delay is the same, but the story and the table blame the laying in place of the size, and say by how long.
- A bucket can be called too big even if one tile wouldn't fit its limit.

It's proved that just the flagged tiles have a delay, that it's one of their own tiler's tasks, and that the delay, the blame and its lengths of time follow those rules. It's only tested that the earliest of equal hold-ups is taken, and that the task which ended as the clock started is the mixing or the spreading.

### The sixteen replays

All sixteen mixes of the four switches are compared below the board. Each card has an unwatched ending and its plan, with the watched twin beside it.

- Smaller patches are half the size, rounded up. Warmer air is 10 °C more. Cuts made beforehand take the whole crew's time before the first mix.
- Stops go by the time of day, so a precaution can make a day worse by changing what the crew are doing when one falls due. Moving the start and all four stops together just moves the day.

It's proved that each replay is there once, and is of the same job. Its tiles at risk are just those laid late, its waste is all the mortar that's neither on the floor nor in a bucket, and it finishes as its last task ends. It's also proved that warmer air shortens both limits, and that the other switches leave them alone.

### What a day costs

**A cost always equals its three parts as shown, and no price changes what the crew do.**

- Wages run from the start to the end of each tiler's own last task, less any lunch that they took, at one rate by day and night. Mortar is all that was mixed, and lifting counts every tile at risk.
- Each part is rounded once, for the whole crew, to the nearest dollar with halves going up.
- The cheapest of the eight replays at each temperature is marked, by those whole dollars, or all of those that tie.
- A tiler's hour is $0 to $200 and lifting a tile $0 to $500, in whole dollars. A kilo of mortar is $0 to $20, to the cent.

Each part and the choice of the cheapest are proved, and so is that other prices give the very same day. It's only tested that the cost which is shown is the sum of the parts.

### Playing and skipping

**Any moment looks the same whether reached by playing, skipping or rewinding.** The page works each moment out afresh from the start of the day. It's proved that playing reaches the same second as skipping, and only tested that the page then looks the same.

**A swipe that scrolls the page leaves the time, the playing and the selected tile as they were.** On the timeline, a finger sets the time as it lifts from a tap, or once it has slid 20 px along. The tests use emulated touch.

- The page opens 3 h 5 min into the day, or at the finish if that's sooner.
- When the watched tile is the last of its patch, that clock shows "–" at the stop, and the story has the reading.
- On the timeline, a clock that's past its limit has the plan's paler red, and a tile laid too late has the full red.

### The plan

**Each doubtful tile can be seen and pressed.** One that's too thin to see gets a small red tag, which spreads over the wall or the fixture that it was cut for. It's proved that a tag keeps to its tile's row and column, and only tested that every thin tile gets one that's large enough and uncovered.

**Each tiler can be told apart.** Their marker is on the plan and beside their name. Markers show initials if those are all different capitals from A to Z, and otherwise 1, 2 and 3. It's proved that no two are the same.

**Once the selected tile is down, no marker covers any of it or of its tag,** and its outline runs outside both. A marker that makes way stays beside the tile, on the plan and off the other markers. One can stand over any other tile, and lets a click through. It's proved that no marker is left in the area that's kept clear, that none is lost, and that only those in it move. It's only tested that the area is right.

### Keeping the lesson in view

**"Watch it happen" plays with the plan and the clocks in view.** In any window of at least 768 by 600, the whole plan, every tiler's two clocks and the time of day fit together, with or without a story, and it scrolls to them. In a smaller one, down to 390 by 844, it scrolls to the plan and the clocks of that tile's tiler.

**A zoomed plan shows the tile that's selected or watched.** If any of that tile or its tag is outside the frame, the plan moves to put it as near the middle as it can, at the same zoom. Otherwise it stays still. The zoom buttons stand outside the frame.

- A zoomed plan and the page move once, at the selection or as the watching starts, and don't follow afterwards.
- In a window under 1120 px wide, a story goes above the plan, and the crew go beside the plan or under it. Selecting a tile shows its whole story and as much of the rest as fits, and "Watch it happen" may scroll the story off the top.

### Changing and saving the job

- The browser keeps the saved job. It also keeps what's typed and not yet saved, until Cancel or Discard.
- Choosing a room's layout brings its usual size, unless you've given a size of your own.
- Saving a change of prices alone leaves the time, the playing and the selected tile as they were, in this tab and in any other.
- A job that was saved without times of day or prices has the example's. It starts at 08:00, with the call at 09:10, coffee at 10:00, the delivery at 10:50 and lunch at 12:00. An hour costs $40, lifting a tile $25 and a kilo $1.20.
- A damaged saved job gives way to the example without a word.

## The code

- site/src/rules/ has the rules, with no vars or views. Start with ledger.stet, which keeps the record, and crew.stet, which runs the day. choices.stet picks each task, with the help of habits.stet or watching.stet, and delay.stet finds the blame.
- site/src/replay.stet has the state, spotlight.stet beside it scrolls to the selected tile, and site/src/views/ draws it all.
- site/layouts.css lists the four layouts, and has every media query.
- A rule's tests are beside it. The page's tests are in site/src, in a file for each part of the page, and share helpers.tests and sample_jobs.tests.

The page uses Stet's look, data_table, zoomable, dialog, drafts, tooltips, shortcuts and icons. It leaves out panes, since the board sizes itself to the window, tabs, since the replays are meant to be seen together, and menus, since a plain select does for the speed. The replays are cards and not a data_table, since each pair shares a plan, and sorting would part the twins.
