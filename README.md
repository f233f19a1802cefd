# The Hailstone Foundry

This is a one-button game for a web browser. An ice citadel orders hailstones with a pattern of clear and cloudy rings, and you grow them in the thundercloud beneath it. Each stone is then sliced open beside its order, and judged.

## Run it

The game is written in Stet, whose pages are experimental. With Stet and Node 22.15 or later, run this in the project's folder, and open http://127.0.0.1:8080.

    stet run --watch

## Fill your first order

Hold Space, the up arrow, the mouse or a finger to lift the stone, and let go to sink. The cold air at the top adds cloudy ice, the wet air in the middle adds clear ice, and the warm air at the bottom melts a mistake off. The stone drifts right as it grows, so the order shows as lit lanes to fly through.

The first order, A Glass Eye, wants 4 mm of clear ice and then 5 mm of cloudy.

1. Press Space briefly, twice a second, to hover in the blue lane.
2. At the sixth press, keep holding. The stone climbs into the pale lane, and drops when it's full grown.
3. Read the verdict. A score of 50 earns a star, which fills the order and lights a beacon on the citadel.

This command plays just that in Chromium. Each `#` is a tenth of a second with Space held, and each `.` is one without.

```sh
stet eval site/src/playing.tests <<'END'
tab = open_game(); play(tab, presses("##...".repeat(5) + "#".repeat(50))); text_of(tab, ".summary")
END
```

Its answer is `"100 of 100 Flawless That's all three stars."`

P pauses, R starts over, M mutes, H opens the help, and O opens the order book. That has twelve orders in eight kinds of weather, one more each day, and the *night shift*, which is a run of jobs against a dying storm.

## The rules

A rule is **proved** only where it says so. It then holds for every input, by claims in the files that it names, which are in site/src/rules or site/src. A rule that's **tested** has been tried only on some inputs.

The proofs don't show that nothing panics or hangs, or say what the page draws. It's only tested that the page hands the rules the right presses, scores and totals, heeds their answers, and saves when it should.

### What must always hold

1. **Ice is added only on the outside, and melts in reverse order,** in a repair as in any stone. Neither changes what's beneath, and neighboring rings always differ. This is proved (stone.stet).
2. **One extra ring never makes the later ones wrong.** Call a ring *right* if it's near enough to its ordered ring to be marked 100. In any stone of the order's size, the right rings after the last mistake, and those before the first, are each shown beside their own ordered ring and marked 100. This is proved (fairness.stet).
3. **A shift's books balance.** The storm left is 60 seconds, plus what was earned, less what was flown, and is never negative. The crowns are the sum of the ledger. This is proved (shift.stet).
4. **No job is settled twice, and no shift is recorded twice.** It's proved that a ledger has jobs 1, 2, 3 and so on, once each (shift.stet), and that no shift has two records (records.stet).
5. **Going back to work neither gains nor loses a crown, a settled stone or a tick of storm.** It's proved that it brings back just the shift that the ledger shows (night_shift.stet). That the ledger shows all that was flown is tested.
6. **A storm that has died stays dead.** It's proved that there's no going back to it, and that the save never holds it (office.stet, timecard.stet). That it's still dead after a reload is tested.
7. **Stray taps never start a shift or lose the way back to work,** while they go on from a ledger's opening without a second's break. The buttons that start a shift or close the ledger are dimmed, and can't be pressed, until the first whole second with no tap or click. After that they stay ready. Escape and "Back to work" never wait. A tap counts wherever it lands, and lasts until it lifts, even if it began before the ledger opened. Pressing a button by key counts, and other keys don't. The page can't know which taps are meant, so after that break any tap presses what it lands on. This is tested, with drawn runs of taps and clicks.
8. **The picture shows the game as it is now,** with nothing missing and nothing left over. It's tested that every frame covers the canvas, and that every picture comes back after the browser's graphics restart.
9. **No ring's thickness is ever given as zero.** It has two decimal places in the verdict's marks and one elsewhere, or the fewest more that don't read as zero. This is tested, for the eye and for a screen reader. The stone's size beside "Hold to lift" isn't a ring, and always has one place.

### Flying

- It's cold from the frost line up, and warm below the thaw line. Each tick adds the weather's measure of that air's ice, or melts 0.009 mm. Higher air is never warmer, and every storm has room for all three airs. This is proved (flight.stet, weather.stet).
- Holding feeds the updraft, and letting go starves it. Unless its momentum is against it, or it's at the top or bottom of the cloud, the stone rises in a full updraft and sinks with none, in any gust. This is proved, as is that each tick gets the button (flight.stet, round.stet). How fast a stone moves isn't.
- There are 240 ticks a second, and the same presses make the same stone at 10 to 144 frames a second. A press that the browser reports only after a later frame counts from that frame.
- A stone stands still while it waits or is paused, and time alone never sets it going. This is proved (round.stet).
- A stone that melts away is replaced by a new seed, which costs nothing outside a shift. It's proved that a stone with any ice left is never replaced (round.stet).
- A stone has its order's weather throughout, and drops just when it's the order's size. Only then does its fall to the bench begin, and nothing changes it afterward. This is proved (flight.stet, round.stet). So the ice in an extra ring or a flaw is ice that another ring goes without, unless you melt it off.
- A key that's held down counts once. It's proved that a repeat never counts as a press of the updraft, and that a repeating Space or Enter is kept from the browser (controls.stet). It's tested that it repeats no shortcut and doesn't dismiss the verdict, though Stet's pages prevent the latter by themselves too.
- Until the verdict, Space always feeds the updraft, so press Enter for a toolbar button.

### Judging

The judge may match an ordered ring with an unbroken *run* of made rings that begins and ends with the ordered ice. The run's rings of that ice are *pieces*, and those between them are *flaws*. All of these rules but the last two are proved (judge.stet, marks.stet, fairness.stet, ties.stet).

- The verdict is the judge's lineup of that stone against that order, and never changes. It has every made and ordered ring once and in order, and no other lineup gets more points, with runs or without.
- So a ring may be matched away from where it grew. A slip in the Monocle that's nearer to 2.5 mm than the last ring is can take that ring's place, and after a skipped ring the later ones may all move up.
- A ring within 0.1 mm of its order is marked 100, and loses 2 for each further percent that it's out. A mark is rounded up and is never below 0, and a nearer ring is never marked lower. A missing ring gets nothing, a flaw costs 40 however thin it is, and any other extra ring costs 20.
- A run's pieces are marked as one ring, by their sum, and are joined only where that beats any of them alone. If the other rings are right, the stone gets at least that mark less its flaws, and 100 for each of the others.
- The score is the total divided by the number of ordered rings, rounded down and never below 0. It's 100 just when every ordered ring is marked 100, with no extra ring or flaw. Stars come at 50, 75 and 90.
- An extra ring costs at most 20 points more than if it were left out, with any ring that it splits still judged as two. Later rings that aren't right still add at least the marks that they'd earn in their own places, counted from the rim, though fines for earlier rings come off the total.
- Where lineups tie, rings and runs keep the places where they grew, from the rim in to the first mistake. That stops at one that's of the wrong ice, grew wholly elsewhere, isn't worth joining or would cost points there. If two runs could keep one place, the longer does just if its first piece reaches that place.
- The rest of a tie's rings are left unjoined if that scores as much, and are matched as near to the seed as they can be.
- A verdict's rows add up to the judge's total, with one for each joined ring and one for each flaw. That's tested, as is that a stone of 313 rings is saved whole and shown in full, which takes about a fifth of a second.

### Orders and best stones

- No order is locked. The order of the day follows the device's date, and comes only in the five weathers that have no gusts and no moving swell.
- An order's rings alternate, and none is thin enough to hide in the errors that the judge forgives. That's checked as each order is made, which for a job or the order of the day is at run time (order.stet). The proof about the rings before a mistake needs it.
- Every order can earn three stars, and so can every job and repair, given enough storm. A pilot that decides ten times a second flies the twelve orders, a hundred days' orders and a sample of jobs in the tests, and all possible jobs in slow/every_job.stet.
- Choosing the order in hand goes back to its stone. Choosing another, starting over or reloading gives up a stone in flight.
- The browser keeps each order's best stone, from the moment that it drops. A saved stone keeps its score, even one from before pieces were joined. It's proved that only a better stone replaces it (vault.stet), and that a job's stone is never kept, so shifts change no best stone or beacon (best_stones.stet).

### The night shift

- **Starting.** Start a shift from the order book, with a number from 1 to 9999, or leave that blank to draw one. You have to clock off one shift before you start another.
- **Jobs.** The same number always gives the same jobs, which are drawn as the order of the day is. It's proved that they begin with three rings, and gain one every second job, up to eight (jobs.stet).
- **Repairs.** Every third job is a spoiled stone, which waits in wet air. It's exact through the order's first clear ring, and then has a crust of three 0.1 mm rings for each ordered ring, cloudy first. This is proved (repair.stet, flight.stet), and each repair is checked as it arrives to be smaller than its order.
- **Mending.** The picture marks how far back to melt. The mark is inside the clear ring by about what the climb puts back, which is 1 mm in calm weather. The advice says when to dive, and says to climb before the stone is there, since it's slow to turn. It's tested that climbing then, or up to a quarter of a second later, takes off the crust and keeps the clear ring.
- **The storm** runs down only in flight, and is shown in tenths of a second, rounded up. It's proved that each tick flown is charged, that waiting and paused time isn't, and that starting over brings back the stone as it arrived and changes nothing in the books (work.stet). It's tested that launching, pausing and taking the next job are free, and that a stone that melts away is charged correctly and becomes a plain seed.
- **Pay.** A job is settled as its stone drops, with that stone and the judge's score against that job's order, and can't then be started over. With a star it pays its score times its ordered rings in crowns, doubled for a repair. One, two or three stars add 8, 12 or 16 seconds. This is proved (work.stet, shift.stet).
- **A dead storm.** It's proved that a stone is lost just when the storm runs out before it drops, so one that drops on the last tick counts (work.stet). A lost stone falls out of the storm, which stays in view, or just vanishes with reduced motion. The ledger opens three seconds later, unless you skip it by starting a shift from the order book meanwhile.
- **Clocking off.** Any tab may clock off, from the order book or a verdict, and isn't asked to confirm. A ledger follows, and closing a ledger goes back to the ordinary orders. It isn't kept, so a reload shows only the record.
- **Going back.** After a clock-off, the ledger offers "Back to work", free and any number of times, to the tab that clocked off. Any stone in flight is given up, and it's proved that one waits at the first unsettled job (work.stet). While another tab has a shift open, the ledger refuses, says why and keeps its offer. Closing the ledger, reloading or starting another shift from it makes the clock-off final.
- **The way back** lies where a long ledger covers the verdict's "Clock off", and the buttons that start a shift are clear of that spot in each window that's tested. So a second tap there takes back the first, unless it comes within half a second, when Stet's pages ignore it.
- **Leaving.** After a reload or an ordinary order, the order book offers to resume the shift. If a second tab takes it up, the first leaves it and says so.
- **Records.** The order book keeps the five best totals above zero. A new one goes below every total that it doesn't beat, and only a sixth drops off. While a shift is back at work it isn't listed, and the five are as they were before it ended, for which the save keeps the sixth best too. When it ends again it's ranked afresh, with its new total and date, unless its earlier total was higher. The ranking is proved (records.stet). It's tested that a shift is recorded the moment that it ends, with the device's date, that the records read back, and that the order book leaves out the open shift.

### Saving

- The best stones, the open shift and the records are saved apart, so damage to one costs none of the others. The compiler checks that nothing else is written but the mute switch (app.stet).
- A shift is saved as each stone drops, and every half second of flight. It's proved that a saved shift only moves forward until it ends, so no entry changes and no saved tick comes back. The save takes changes only from the tab that last took the shift up, and refuses any other shift meanwhile (timecard.stet). Telling the tabs apart is tested.
- It's proved that saved best stones read back the same, and that a damaged one counts as not yet made and costs no other (vault.stet). It's tested that a damaged record costs no other, and that a damaged shift is dropped.
- If the browser can't save, the page says so, and the shift goes on.

### The page

The tests play the page by key, mouse and touch, with interrupted presses, reloads, two tabs, damaged saves, full storage and a shift of 30 jobs. They read back its advice and figures, and pixels from each part of the picture that tells the player something. They check the order of the sound cues, but not how those sound, and no decoration but the moon and the aurora.

- The page fits windows down to 320 by 440 or 560 by 320, and nothing scrolls sideways with a desktop's scroll bars.
- On an upright phone the air labels run sideways up the margin, and give only each air's name where there's no room for more. There the red glow of a storm's last ten seconds stays above and below them.

## Known limits

- The game has been tried only in Chromium.
- If a save fails or is lost, a reload goes back to the last one that worked. A best stone or a record can then be lost, a settled job offered again, or a dead storm resumed. Stet's guide warns that a browser that's killed can lose its last minute of saves, and that two tabs saving within milliseconds can lose one.
- Saved best stones or records all go if their text is no longer JSON in the right shape, as when it's cut short, and the player isn't told. The stones also go if their text names an order twice. Either way, the stones' text is set aside in the browser as `vault.unread`. The game never writes such a save.
- The notice that the page can't save covers "Hold to lift" until it's dismissed.
- A light high-contrast theme hides the toolbar's icons and one order's title, and a 24 px font crowds a phone.
- A verdict that arrives behind the help needs Tab to reach its buttons.

## Working on it

    stet test --scripts  # needs Chromium, and takes about ten minutes
    stet prove
    stet build slow/every_job.stet && tmp/every_job  # takes five to fifteen minutes
    stet release         # writes the site to site/dist

- site/src/rules has the rules, with no vars or views.
- In site/src, game.stet has the work in hand, clock.stet runs it, and grips.stet knows what's holding the button. night_shift.stet has a shift's life, and says when a ledger opens. best_stones.stet and office.stet do the saving, and tapping.stet hears every tap.
- site/src/paint draws the canvas, and the other files in site/src are the views and the sound. site/small_windows.css has every breakpoint in their styles.
- A page test is in the file that's named for its subject, and playing.tests has the steps that they share. The scripts in test/ run the built page, with the help of chromium.mjs, page_tools.mjs and saves.mjs.

The page uses Stet's look, icons, dialog, tooltips, shortcuts and data_table. It leaves out diff_view, which compares text and not rings. It leaves out toasts too, since the advice line already says what has happened, and the news that another tab has the shift has to wait for a player who is away. The updraft's keys bypass shortcuts, which doesn't hear a key being let go.
