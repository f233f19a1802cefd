# The Hailstone Foundry

A one-button game on a canvas. An ice citadel orders hailstones with a pattern of clear and cloudy rings, and you grow them in the thundercloud beneath it.

**Hold** Space, the up arrow, the mouse or a finger to feed the updraft. **Let go** to sink, and tap to hover. Cold air adds cloudy ice, wet air adds clear ice, and the warm air at the bottom melts it, which is how you undo a mistake. The stone drifts right as it grows, so the order shows as lit lanes to fly through. When it's too heavy it falls, and is sliced open beside the order.

There are twelve orders in eight kinds of weather, and one more each day. Each of the twelve that you fill lights a beacon on the citadel. Your best stones are kept in the browser. P pauses, R starts over, M mutes, O opens the order book, and H explains the scoring.

Two rules about what's shown must always hold.

- The picture shows the game as it is now, with nothing missing and nothing left over from an earlier moment.
- No ring's thickness is ever given as zero.

It's written in Stet, whose pages are experimental. It has been tried only in Chromium.

    stet run --watch     # serves it (needs Node 22.15 or later)
    stet test --scripts  # needs Chromium
    stet prove
    stet build slow/every_job.stet && tmp/every_job   # takes five to twelve minutes
    stet release         # writes the site to site/dist

## The night shift

A shift is a run of jobs against a dying storm. Start one from the order book, with a number from 1 to 9999 or at random. Shifts never change best stones or beacons.

- **Jobs.** The same number always gives the same jobs. They begin with three rings, and gain one every second job, up to eight. They're drawn as the order of the day is, and each can earn three stars.
- **Repairs.** Every third job is a spoiled stone, which waits in wet air. It's exact through the order's first clear ring, and then has a crust of three 0.1 mm rings for each ordered ring, cloudy first. The picture marks how far back to melt, and the advice says when to dive and when to climb.
- **Storm.** It begins at 60 seconds, and runs down only in flight. Starting over brings back the job's stone as it arrived, and a stone that melts away becomes a plain seed. Neither gives back any storm.
- **Pay.** A job is settled once, as its stone drops. With a star it pays its score times its ordered rings in crowns, doubled for a repair, and one, two or three stars add 8, 12 or 16 seconds.
- **The end.** When the storm runs out the stone is lost, unless it drops on that very tick. You may also clock off, and must before you start another shift. A ledger follows. The order book keeps the five best totals above zero, and on a tie the earlier ranks higher.
- **Going back.** After a clock-off, the ledger offers "Back to work", free and any number of times. The shift goes on as if it had been resumed, at its first unsettled job, and any stone in flight is given up. Closing the ledger, reloading or starting another shift from it makes the clock-off final.
- **Stray taps.** A ledger's buttons that start a shift or close it are dimmed, and can't be pressed, until a whole second has passed with no tap or click, counting from its opening. After that they stay ready. Escape and "Back to work" never wait. The page can't know which taps are meant, so once there has been a second's break, a stray tap presses whatever it lands on.
- **Leaving.** Reloading or choosing an ordinary order gives up the stone in flight, and the order book offers to resume. If a second tab takes up the shift, the first leaves it and says so. A damaged shift in the save is dropped, and costs no best stone or record.

These must always hold.

- The storm left is 60 seconds, plus what was earned, less what was flown, and never negative. The crowns are the sum of the ledger.
- No job is settled twice, and no shift is recorded twice.
- Going back to work neither gains nor loses a crown, a settled stone or a tick of storm.
- A storm that has died stays dead.
- Taps that go on from a ledger's opening, without a second's break, never start a shift or lose the way back to work.
- A repair's ice, like any other, is added only outside and melts in reverse order.

## What the owner has settled

1. **The judge keeps to best match.** A ring may be matched away from where it grew when that scores more. So a slip in the Monocle that's nearer to 2.5 mm than the last ring is can take that ring's place. And after a skipped ring, the later ones may all move up.
2. **A hairline counts, as a flaw.** The judge may match an ordered ring with an unbroken *run* of made rings that begins and ends with the ordered ice. Its rings of that ice are *pieces*, whose sum is marked as one ring. Those between them are *flaws*, which cost 40 each, however thin. Pieces are joined only where together they earn a higher mark than any one of them would alone. Any other extra ring costs 20.
3. **The save stays as it is,** and a stone in it keeps its score until it's beaten. It has these limits:
   - A save that isn't JSON in a vault's shape, or that names an order twice, starts an empty vault, and the player isn't told. Its text is set aside in the browser as `vault.unread`. The game never writes such a save.
   - Stet's guide warns that a browser that's killed can lose its last minute of saves, and that two tabs saving within milliseconds can lose one.

The owner also accepts these.

- Each storm carries exactly as much ice as its order has. So the ice in an extra ring or a flaw is ice that some other ring goes without, unless you melt it off.
- The order of the day comes only in the five weathers that have no gusts and no moving swell.
- An order refuses a ring that's too thin.
- A lost save can undo what was done since the last, and records that are cut short all go.
- A player who starts a shift from the order book while a lost stone falls has chosen to skip its ledger.
- There are three known limits. A light high-contrast theme hides the toolbar's icons and one order's title, a 24 px font crowds a phone, and a verdict that arrives behind the help needs Tab to reach its buttons.

## The rules that it keeps

These are proved, mostly in site/src/rules. They all share three limits.

- The proofs don't show that nothing panics or hangs, and don't say what the page draws.
- It's only tested that the page hands the rules the right presses, scores and totals, heeds their answers, and saves when it should.
- If the browser loses a save, the game goes back to an earlier one. A best stone or a record can then be lost, a settled job offered again, or a dead storm resumed.

For every stone:

- **Ice is added only on the outside, and melts in reverse order.** Neither changes what's beneath, and neighboring rings always differ (stone.stet).
- **Cold air adds cloudy ice, wet air adds clear ice, and warm air melts.** It's cold from the frost line up, and warm below the thaw line. Each tick adds the weather's measure of ice, or melts 0.009 mm (flight.stet). Higher air is never warmer, and every storm has room for all three (weather.stet).
- **Holding feeds the updraft, and letting go starves it.** Unless its momentum is against it, or it's at the top or bottom of the cloud, the stone rises in a full updraft and sinks with none, in any gust (flight.stet).
- **A stone drops just when it's the order's size,** and after that nothing changes it. Its storm has the order's weather throughout, and the clock for its fall to the bench stays at zero until it drops (flight.stet, round.stet).
- **A stone stands still while it waits or is paused,** and time alone never sets it going (round.stet).
- **Each tick of a round passes the button on to its stone,** and brings a new seed only if no ice is left (round.stet).
- **The verdict is the judge's lineup of that stone against that order,** and never changes (round.stet).
- **The judge's lineup is the best there is.** It has every made and ordered ring once and in order, and no other lineup gets more points, with runs or without (judge.stet, fairness.stet).
- **The pieces of a split ring count together.** A run gets the mark for its pieces' sum, less 40 for each flaw (marks.stet). If the other rings are right, the stone gets at least that and 100 for each of them. No stone scores less than it would with its rings matched one to one (fairness.stet). Pieces are joined only where they earn a higher mark than any of them alone (judge.stet).
- **One extra ring never makes the later ones wrong** (fairness.stet). Call a ring *right* if it's near enough to its ordered ring to be marked 100. In any stone of the order's size:
  - The right rings after the last mistake, and those before the first, each get a line with their own ordered ring and a mark of 100. So a slip inside one ring spoils only that ring.
  - An extra ring costs at most 20 points more than if it were left out, with any ring that it splits still judged as two. The ice that it takes from other rings may lower their marks as well.
  - Even if they aren't right, the later rings add at least the marks that they'd earn in their own places, counted from the rim. Fines for earlier rings still come off the total.
  - Where lineups tie, the outer rings keep their places, whatever their marks. Working in from the rim to the first mistake, each ring or run is shown beside its own ordered ring, until one is of the wrong ice, grew wholly elsewhere, isn't worth joining or would cost points there (ties.stet). The rest go wherever the best lineup puts them.
- **The marks, the score and the stars are as the help says,** with a mark rounded up, a score rounded down, and neither below 0. A nearer ring is never marked lower, and a score is 100 just when every ordered ring is marked 100, with no extra ring or flaw (marks.stet).
- **A best stone is replaced only by a better one.** A saved vault reads back the same. If some of its stones are damaged, the others are still read, so long as the text is JSON in a vault's shape that names each order once (vault.stet).
- **A key that's held down never counts as a new press of the updraft** (game.stet). A repeating Space or Enter is kept from the browser too (controls.stet). That the shortcuts ignore repeats is only tested.

And for shifts:

- **The books balance.** The storm left is 60 seconds, plus the ledger's seconds, less the ticks flown, and never negative. The crowns are the ledger's sum, and each entry's crowns and seconds are as the help says (shift.stet).
- **The storm runs down only in flight.** It's proved that each tick flown is charged, that time spent waiting or paused isn't, and that starting over brings back the stone as it arrived and changes nothing in the books (work.stet). It's only tested that launching, pausing and taking the next job are free, and that the frame in which a stone melts away is charged correctly.
- **A job is settled just once, as its stone drops,** with that stone and the judge's score against that job's order. After that, starting over does nothing. A stone that hasn't dropped is lost just when the storm is spent (work.stet). A ledger has jobs 1, 2, 3 and so on, once each (shift.stet), and each orders the right number of rings (jobs.stet).
- **A saved shift only moves forward, until it ends.** No entry changes, and no tick that was saved as flown comes back. The save takes changes only from the tab that last took the shift up, and refuses any other shift meanwhile (timecard.stet). Telling the tabs apart is only tested.
- **Going back to work brings back just the shift that the ledger shows,** with every entry and tick, and a stone waiting at its first unsettled job (game.stet, work.stet). That the ledger shows all that was flown, and that the button works whenever no other shift is open, is only tested.
- **There's no going back from a ledger whose storm is spent,** and the save never holds such a shift (office.stet, timecard.stet). That it stays dead after a reload is only tested.
- **There are at most five records, all above zero, and no shift has two.** A new one goes below every total that it doesn't beat, and only a sixth drops off the list. A shift that goes back to work and ends again is ranked afresh, unless its earlier total was higher. Taking a shift's record back restores the five best as they were before it ended (records.stet). It's only tested that the records read back from the save, and that the order book leaves out the open shift.
- **A repair waits in wet air, exact through its first clear ring and then crusted** (repair.stet, flight.stet). It's an ordinary stone, so all the rules about ice, air and the judge hold for it.
- **The page keeps a best stone only when it isn't working a shift** (game.stet).

The compiler checks that the page writes to the browser's storage only where it keeps a stone, where it mutes, and where it opens, takes up, updates or closes a shift (app.stet).

Each order is checked as it's made, which for a job or the order of the day is at run time. Its rings have to alternate, and none may be thin enough to hide in the errors that the judge forgives (order.stet). The proof about the rings before a mistake needs that. A repair is also checked as it arrives, to be smaller than its order.

These are only tested.

- A round in flight has 240 ticks a second, and a stone that has melted away gets a new seed. How fast a stone moves isn't proved.
- The page offers the vault each stone as it drops, with its own order and score, and the browser keeps what the vault holds. That's tried with reloads, two tabs at once, damaged saves and a score from before pieces were joined.
- A key that's still held doesn't dismiss the verdict, end a pause or launch the next seed. Stet's pages prevent the first by themselves too, so its test passes even without this game's guard.
- Each of the twelve orders, and a hundred days' orders, can earn three stars.
- Every order that a job could be can earn three stars, given enough storm, and so can every repair. A pilot that decides ten times a second flies all of them (slow/every_job.stet), and the gate flies a sample.
- A player who climbs when the advice says to, or up to a quarter of a second later, takes off a repair's crust and keeps its clear ring.
- The page saves a shift as each stone drops and every half second of flight, and records it as it ends. That's tried with reloads, two tabs, a tab that missed the other's save, damaged saves, full storage, and a shift of 30 jobs (test/long_shift.mjs).
- "Back to work" is offered just after a clock-off, until that ledger goes. That's tried by key, mouse and touch, with reloads, two tabs and full storage. In each window size that's tried, the buttons that start a shift are clear of where the verdict had "Clock off".
- Stray taps leave a ledger as it is, and its buttons are ready just after the first second's break. That's tried with drawn runs of taps and clicks, long and short, in four window sizes.
- Every frame covers the whole canvas, in each phase of a round, so nothing shows from an earlier one (test/pictures.mjs).
- Every picture comes back by itself after the browser's graphics restart. That's tried under the storm, a verdict, the order book and a ledger, by restoring each canvas in turn (test/pictures.mjs), and by crashing Chromium's GPU process (test/graphics_restart.mjs).
- With a desktop's scroll bars, nothing on any screen scrolls sideways, in 35 window sizes (test/scroll_bars.mjs).
- The same presses make the same stone at 10 to 144 frames a second (test/frame_rates.mjs). A press that the browser reports only after a later frame counts from that frame.
- A stone of 313 rings, from hovering at the frost line, is saved whole and has every ring in its verdict (test/hovering.mjs). Judging and showing it take about a tenth of a second, though the test allows 3 for a slow machine.
- No ring reads as zero in a verdict's rows or to a screen reader. That's tried with every thickness up to 0.12 mm, and with drawn stones.
- A verdict's rows add up to the judge's total, with one for each joined ring and one for each flaw.
- The page: keys, mouse and touch, interrupted presses, pausing, windows down to 320 by 440 or 560 by 320, and the advice and figures that it shows. Tests read pixels back from the lanes, trail, gauge, beacons, air labels, melt mark, slices and lineup.

The order of the sound cues is tested, but not how they sound. Decoration isn't tested.

## Choices that the brief left open

- Where lineups tie, rings and runs keep the places where they grew, from the rim inward. If two runs could keep one place, the longer does just if its first piece reaches that place. The rest are left unjoined if that scores as much, and are matched as near to the seed as they can be.
- A ring's thickness has two decimal places in the verdict's marks, and one elsewhere. If it would read as zero, it gets the fewest more that don't. The stone's size beside "Hold to lift" always has one.
- A damaged stone in a save counts as not yet made.
- A falling stone neither grows nor melts. One that melts away is replaced by a new seed, which costs nothing outside a shift.
- No order is locked, and the order of the day follows the device's date.
- Choosing the order in hand from the order book goes back to its stone. Choosing another, starting over or reloading gives up a stone in flight.
- Until the verdict, Space always feeds the updraft, so press Enter for a toolbar button.
- A repair's mark is inside its clear ring, by about as much as the climb through the wet air puts back. That's 1 mm in calm weather. The advice to climb comes before the stone is there, since it's slow to turn.
- A blank shift number draws one at random. Clocking off, from the order book or a verdict, isn't confirmed, and any tab may do it.
- A lost stone falls out of the storm, which stays in view, and the ledger opens after three seconds. With reduced motion the stone just vanishes. Closing the ledger goes back to the ordinary orders.
- For the ledger's second of quiet, a tap or click counts wherever it lands, and lasts until it lifts, even if it began before the ledger opened. Pressing a button by key counts as a click, and other keys don't count.
- A shift is recorded the moment that it ends, with the device's date. Its ledger isn't kept, so a reload after that shows only the record.
- A shift that has gone back to work isn't among the five best, and a total that it pushed out is listed again. For that, the save keeps the sixth best too. When the shift ends again, its new total and date replace the old, and that ending is the one that counts in a tie.
- Only the tab that clocked off can go back. While another tab has a shift open, it's refused, and the ledger says why and keeps its offer.
- "Back to work" lies where a long ledger covers the verdict's "Clock off", so a second tap there takes back the first. Stet's pages ignore one that comes within half a second.
- The storm is shown in tenths of a second, rounded up.
- The shift and the records are saved apart from each other and from the vault, with the limits under "What the owner has settled". A damaged record costs no other, so long as the text is still JSON in the records' shape. If the browser can't save, the page says so and the shift goes on, but a reload then goes back to the last save that worked.
- On an upright phone the air labels run sideways up the margin, and give only each air's name where there's no room for more. There the red glow of the last ten seconds stays above and below the storm, to keep off them.

## The code

site/src/rules has the rules, with no vars or views. game.stet has the state, office.stet saves the shifts, tapping.stet hears every tap, paint/ draws the canvas, and the other files in site/src are the views and the sound.

It uses Stet's look, icons, dialog, tooltips, shortcuts and data_table. It leaves out diff_view, which compares text and not rings, and toasts, since the advice line already says what has happened, and the news that another tab has the shift has to wait for a player who is away. The updraft's keys bypass shortcuts, which doesn't hear a key being let go.
