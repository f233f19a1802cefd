# The Hailstone Foundry

A one-button game on a canvas. An ice citadel orders hailstones with a pattern of clear and cloudy rings, and you grow them in the thundercloud beneath it.

**Hold** Space, the up arrow, the mouse or a finger to feed the updraft. **Let go** to sink, and tap to hover. Cold air adds cloudy ice, wet air adds clear ice, and the warm air at the bottom melts it, which is how you undo a mistake. The stone drifts right as it grows, so the order shows as lit lanes to fly through. When it's too heavy it falls, and is sliced open beside the order.

There are twelve orders in eight kinds of weather, and one more each day. Each of the twelve that you fill lights a beacon on the citadel. Your best stones are kept in the browser. P pauses, R starts over, M mutes, O opens the order book, and H explains the scoring.

It's written in Stet, whose pages are experimental. It has been tried only in Chromium.

    stet run --watch    # serves it (needs Node 22.15 or later)
    stet test           # needs Chromium
    stet prove
    stet release        # writes the site to site/dist

## The rules that it keeps

These are proved, in site/src/rules. The proofs are about calls that return, and don't show that nothing panics.

- **Ice is added only on the outside, and melts in reverse order.** Neither changes what's beneath, and neighboring rings always differ (stone.stet).
- **Cold air adds cloudy ice, wet air adds clear ice, and warm air melts** (flight.stet). Higher air is never warmer, and every storm has room for all three (weather.stet).
- **Holding feeds the updraft, and letting go starves it.** Unless its momentum is against it, or it's at the top or bottom of the cloud, the stone rises in a full updraft and sinks with none, in any gust (flight.stet).
- **A stone is too heavy just when it reaches the storm's limit,** and after that nothing changes it (flight.stet).
- **The judge's lineup is the best there is.** It has every made and ordered ring once and in order, and no other lineup gets more points (judge.stet, fairness.stet).
- **One extra ring never makes the later ones wrong.** It costs at most 20 points, compared with judging just the other rings as they are. (A ring that it splits still counts as two.) And whatever went wrong earlier, if its outer rings are exactly as ordered, each adds a full 100 (fairness.stet).
- **A best stone is never replaced by a worse one** (vault.stet).

These are only tested.

- The mark for a ring that's too thick or thin, and the score and stars that the marks add up to.
- The storm's limit is the order's size, and a stone that reaches it drops, is judged and is saved.
- Each of the twelve orders, and a hundred days' orders, can earn three stars.
- The same hold makes the same stone at 30 to 144 frames a second.
- The page: keys, mouse and touch, interrupted presses, pausing, small screens, and the figures that it shows. Tests read pixels back from the lanes, trail, gauge, beacons, slices and lineup.

The order of the sound cues is tested, but not how they sound. Decoration isn't tested.

## Choices that the brief left open

- Each storm carries exactly as much ice as its order has. So the ice in an extra ring is ice that some other ring goes without, unless you melt it off.
- Rings are matched one to one. If a slip splits a ring, one piece is matched and the other is extra.
- A falling stone neither grows nor melts. One that melts away is replaced by a new seed, at no cost.
- No order is locked, and the order of the day follows the device's date.
- Until the verdict, Space always feeds the updraft, so press Enter for a toolbar button.

## The code

site/src/rules has the rules, with no vars or views. game.stet has the state, paint/ draws the canvas, and the other files in site/src are the views and the sound.

It uses Stet's look, icons, dialog, tooltips, shortcuts and data_table. It leaves out diff_view, which compares text and not rings, and toasts, since the advice line already says what has happened. The updraft's keys bypass shortcuts, which doesn't hear a key being let go.
