# Reviews

## 2027-01-08, at 42317ee

**No bug found.** The built page was played in Chromium, by key, mouse and touch.

- **Against a separate model:** 148 shifts of random play, with 321 stones (up to job 7), 229 goings back, 115 dead storms, reloads and starting over. Every score, verdict total, crown and list of records agreed, and going back or reloading never changed the storm.
- **Repairs:** in jobs 3, 6, 9 and 12 of all 9,999 shifts, climbing from 0 to 60 ticks after the advice took off the crust and kept the clear ring.
- **Going back:** a stray Space, a held Enter, a click outside the ledger, and two windows. In 28 window sizes, with ledgers of 1 to 9 and 12 jobs, no button that starts a shift or closes the ledger overlapped the verdict's "Clock off".
- **Saves:** cut short, out of range, absurdly thick, full and blocked. Also a reload in flight, the browser's Back button, plain HTTP, and odd shift numbers.

### For the owner to decide

Each was seen, and none breaks the spec or a ticket's case. The worst is first.

1. **A second tap on the order book's "Clock off" can end the shift for good.** At 320 by 480 with one job settled, or 320 by 440 with eight, tap it and tap the same spot 0.7 s later. That's "Same shift again", so a new shift begins and the way back is gone. The total is still recorded. A tap after 0.2 s is ignored, and 360 by 640 is clear. The ticket asked only about the verdict's "Clock off". Should this one be kept clear too?
2. **A lost save can undo what "must always hold".** README.md names this gap.
   - Let a storm of 3 seconds die, and kill the browser at the ledger. It reopens with that shift to resume, and its 3 seconds.
   - Start shift 3029, fill the storage, settle job 1 for 240 crowns, and reload. Job 1 is offered again, with 0 crowns and 60 seconds. The page had said that it couldn't save. Its notice covers "Hold to lift" until it's dismissed.
3. **Records that are cut short all go, and the player isn't told.** With the last five characters off the saved `records`, the order book lists none. The owner settled this for best stones, and README.md extends it to records.
4. **A dead storm's ledger can go unread,** and isn't kept. Its total is still recorded.
   - Press O while the lost stone falls, and choose "Start a shift". The ledger never shows, though README.md says that one follows.
   - At 360 by 640 with eight jobs settled, go on tapping "Hold to lift" for over three seconds after the storm dies. A tap just after the ledger opens starts a new shift, and the next launches its stone.

### What's called proved

These slips were all made at once in a scratch copy, and `stet prove` still passed. None is in the program, and README.md now says where the proofs stop.

- Pausing costs a second of storm.
- An ordinary order's round is given the opposite of the button.
- A storm's death isn't saved, or a shift begins though the save refused it.
- A shift is recorded with the wrong total, or sound records are dropped as they're read.
- The vault is emptied before each stone is offered.

README.md also said that a total has at least the later rings' marks. Fines for earlier rings can take it lower: a Glass Eye that begins with eight rings of 0.1 mm and ends with an exact ring gets -75 and 100. The claim allows for that, and the judge is right.

## 2027-01-08, at 80102da

**Two bugs, both in the picture.** Neither touches a score or a save. This review looked where the last didn't, in the built page in Chromium.

### Bugs

1. **When a storm dies, the lost stone smears down the screen.**
   - *Input:* start shift 77. Hold Space, and press R every five seconds and hold again, until the storm runs out. Watch the next three seconds. For a short cut, set the saved `shift` to `{"shift":{"id":"x","number":77,"ledger":[],"ticks_flown":14000},"holder":""}`, reload, resume and hold.
   - *Right:* one stone falls, and "The storm has died, and the stone is lost." can be read. README.md says that "a lost stone falls for three seconds before the ledger opens".
   - *Seen:* the storm slides off the top of the window, and leaves it empty. The stone leaves a copy of itself in each frame, so dozens of them stand in a white column, down to the window's foot, until the ledger opens. Here the column blots out part of that sentence. It was seen at 1000 by 640 and 360 by 640, and not with reduced motion. This is the usual end of a shift that isn't clocked off.
2. **After the browser's graphics restart, the game stays wrongly drawn.**
   - *Input:* open the page at 360 by 640, with a pixel ratio of 2 and a GPU canvas (`--enable-gpu --use-angle=swiftshader --enable-unsafe-swiftshader --ignore-gpu-blocklist --enable-gpu-rasterization`). Send the DevTools command `Browser.crashGpuProcess`, which stands in for a graphics driver's reset. Wait six seconds, and play.
   - *Right:* the picture comes back as it was, since the browser has restored the canvas and the game goes on.
   - *Seen:* the storm is drawn at half size, in the top left quarter of the window and partly under the order's words. The sky, the citadel, the cloud and the order's slice are gone, and the gauge's needle leaves copies of itself. Starting over doesn't mend it, nor does choosing the Doorknob. Choosing an order in other weather does. At 800 by 600 and a ratio of 1, the size is right and the rest is the same.

### What held

- **Ordinary orders, against a separate model:** 390 stones of up to 49 rings, over all twelve orders and the day's, each paused in flight, with reloads between some. Every score, total and saved best stone agreed. Pieces were joined in 183.
- **The storm's charge,** where README.md says that it's only tested: melting away, among many pauses, cost the model's 298 ticks with frames of 7 to 400 ms. It was right too on the storm's last tick, and on the tick to each side.
- **Repairs begun late:** 3,312 dives after up to eight seconds of random flight, through the rules alone. Climbing up to 60 ticks after the advice always took off the crust and kept the clear ring.
- **Dates:** midnight in five time zones and languages, with a new year, a leap day and 2038. The day's order changed, and each record had the local date.
- **Controls:** shortcuts behind the order book and the ledger, in the number field and with Ctrl, Alt or Meta. Also two mouse buttons, a release outside the window, and a finger held through the verdict.
- **Sound and size:** muting silences the output once a sound that has begun dies away, and lasts through a reload. A vault with three years of daily stones plays at 60 frames a second.

### For the owner to decide

Each was seen, and none breaks the spec or a ticket's case. The last review's four questions are still open.

1. **In a light high-contrast theme** (forced colors), the toolbar's icons are black on the night sky. In the order book, the title of the order in hand can't be seen.
2. **With the browser's font at 24 px,** at 360 by 640, "Hold to lift" spills out of its button, the opening advice covers the gauge, and the verdict has no room for one whole row of marks.
3. **A verdict that arrives behind the help has no focus.** Press H as the stone falls, wait for the verdict, and press Escape. Space and Enter then do nothing, though R works.
4. **The verdict's marks have a sideways scroll bar,** though every column is in view. It was seen with a desktop's scroll bars, at 800 by 600 and 768 by 1024.
