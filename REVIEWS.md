# Reviews

## 2027-01-08, after "Hurry the last tile of a patch"

**No bug was found.** Three things are left for the owner to decide.

### For the owner

1. **"Watch it happen" can end with its tile hidden.** README.md says that a marker can stand over a tile for a moment, but that's the very moment at which the replay pauses. Make the example 800 by 600 cm with 30 cm tiles, press N, and then "Watch it happen". It stops at 08:32:49 with 1 tile at risk and no red tile to be seen, since Marta's marker covers D11. With the example 601 cm wide, Dev's covers most of D16's tag in the same way. The crew don't see the tile turn red until the day is played on.
2. **Some last tiles are still scraped up,** which is README.md's open question. On the watched example, "Scraping up 0.8 kg" stands above "1 tile to go" for Dev at 08:31:10, and for Marta at 09:24:06 and 13:22. The ticket would have them hurried, but each would then be late. "How it works" explains this, and the diary doesn't.
3. **A patch of one tile can be called too big.** Set the patch to 2 tiles, its limit to 5 min and Dev to 300 s a tile, turn on "Smaller patches", and select B9. Its story says "The patch was also too big", by 21 s. That follows the rule, but no patch could be smaller, and the real trouble is that one tile takes longer than the limit. It needs figures as extreme as these.

### What was tried

All of this was on the built site, in Chromium.

- **The ticket's eight cases** came out as written. The example's 31 stories were read too.
- **220 random jobs,** half of them with figures at the ends of their ranges, and with random switches. The mortar balanced, and the plan, the timeline, the totals and the card agreed. The costs added up, no watching crew laid a doubtful tile, and a moment was the same after playing, skipping and rewinding.
- **60 random rooms,** in which a click on any of 3,979 doubtful tiles' marks would reach that tile.
- **The smallest room and the largest,** with days from under 5 minutes to over 26 days. Each loaded or switched in about a second, and played smoothly.
- **The form,** with odd numbers and names, a half-typed time, tilers added and removed, "Restore the example", and a draft brought back after Escape or a reload. Nine pairs of edits were made in two tabs, and one save with the storage full. Nothing was lost without a warning.
- **The page,** with a double click, the shortcuts, the Back button, the table's sorting, a phone's width and dark mode.

Other browsers, touch and screen readers weren't tried.

### What's called proved

README.md said that it's proved of the whole day that only a patch's last tile is hurried. That's proved of each task while it's under way, but not of the list of tasks that the diary reads. In a scratch copy that listed all of a watching tiler's tiles as hurried, every claim was still proved. The tests do check that list, and the program has it right. The delays and the wages are worked out from the same list. README.md now gives this gap once, for all of the rules.

## 2027-01-08, a second review of the same program

**No bug was found.** The three points above are still open, and here are five more.

### For the owner

1. **In a window under 1120 px wide, the clocks are off the screen while the plan plays.** At 1024 by 768, as on an older projector or a tablet, press N and then W. The plan and A11's story fill the window, and Dev's clocks are over 250 px below it. Even with no story, the whole plan and both clocks don't fit together. SPEC.md has the plan fill in "while plain figures track two clocks".
2. **The released page won't open from a file.** Opening site/dist/index.html gives only "This page doesn't run from a file. Put it on a web server." SPEC.md says "with no server", which may just mean no program behind the page. But she can't copy the folder to a laptop and open it on site, and README.md doesn't say so.
3. **A zoomed plan doesn't follow the selected tile.** Press "Zoom in" once, then N and W. The replay stops at 08:32:30 with 1 tile at risk, but A11 is outside the frame, so nobody sees it laid.
4. **On a touch screen, scrolling from the timeline changes the time.** At 390 by 844, a swipe straight up from the left of the timeline scrolled the page, and also moved 11:05:00 to 09:04:33.
5. **A damaged saved job gives way to the example without a word.** Set `job` in local storage to `{`, and reload. The next save keeps the old text as `job.unread`. I found no way to make the page itself write such a job.

### What was tried

This was on the built site, in Chromium, and mostly where the first review didn't look.

- **A separate model of the day,** written in Python after reading README.md and the code. On 150 random jobs, it agreed with all 2,400 endings, their costs' parts and the "Cheapest" marks. For one replay of each job it also agreed on every task's start and length, which took in 92 hurried tiles, and on 344 stories and 505 moments.
- **60 random runs through the form,** of 16 steps each, mixing typing, adding and removing tilers, layouts, "Restore the example", Escape, reloads, Cancel and Save. No draft or job was lost or mixed up. Prices such as "0,15" are refused, and not misread.
- **Jobs and drafts from three earlier builds,** opened in this one. All came back whole, with the same endings. With storage blocked, a save works for the visit and warns that it wasn't kept.
- **Emulated touch:** taps, a pinch and dragging the timeline. Also clicking and dragging a zoomed plan, slow clicks and the speed menu during play, the timeline's keys, and switching days from the table's last page.
- **Other settings:** forced colors, reduced motion, an Arabic locale and name, another time zone, and windows from 320 px wide. Every button, switch and slider on the opening page has a name in the accessibility tree.

Other browsers, a real touch screen and a real screen reader weren't tried. What README.md calls proved wasn't checked again, since the issue left that out.
