# Reviews

## 2027-01-08, at 42317ee

**No bug found.** The built page was played in Chromium, by key, mouse and touch.

- **Against a separate model:** 148 shifts of random play, with 321 stones (up to job 7), 229 goings back, 115 dead storms, reloads and starting over. Every score, verdict total, crown and list of records agreed, and going back or reloading never changed the storm.
- **Repairs:** in jobs 3, 6, 9 and 12 of all 9,999 shifts, climbing from 0 to 60 ticks after the advice took off the crust and kept the clear ring.
- **Going back:** a stray Space, a held Enter, a click outside the ledger, and two windows. In 28 window sizes, with ledgers of 1 to 9 and 12 jobs, no button that starts a shift or closes the ledger overlapped the verdict's "Clock off".
- **Saves:** cut short, out of range, absurdly thick, full and blocked. Also a reload in flight, the browser's Back button, plain HTTP, and odd shift numbers.

### For the owner to decide

Each was seen, and none breaks the spec or a ticket's case. The worst is first.

1. **A second tap on the order book's "Clock off" can end the shift for good.** At 320 by 480 with one job settled, or 320 by 440 with eight, tap it and tap the same spot 0.7 s later. That's "Same shift again", so a new shift begins and the way back is gone. The total is still recorded. A tap after 0.2 s is ignored, and 360 by 640 is clear. The ticket asked only about the verdict's "Clock off". Should this one be kept clear too?
2. **A lost save can undo what "must always hold".** README.md names this gap.
   - Let a storm of 3 seconds die, and kill the browser at the ledger. It reopens with that shift to resume, and its 3 seconds.
   - Start shift 3029, fill the storage, settle job 1 for 240 crowns, and reload. Job 1 is offered again, with 0 crowns and 60 seconds. The page had said that it couldn't save. Its notice covers "Hold to lift" until it's dismissed.
3. **Records that are cut short all go, and the player isn't told.** With the last five characters off the saved `records`, the order book lists none. The owner settled this for best stones, and README.md extends it to records.
4. **A dead storm's ledger can go unread,** and isn't kept. Its total is still recorded.
   - Press O while the lost stone falls, and choose "Start a shift". The ledger never shows, though README.md says that one follows.
   - At 360 by 640 with eight jobs settled, go on tapping "Hold to lift" for over three seconds after the storm dies. A tap just after the ledger opens starts a new shift, and the next launches its stone.

### What's called proved

These slips were all made at once in a scratch copy, and `stet prove` still passed. None is in the program, and README.md now says where the proofs stop.

- Pausing costs a second of storm.
- An ordinary order's round is given the opposite of the button.
- A storm's death isn't saved, or a shift begins though the save refused it.
- A shift is recorded with the wrong total, or sound records are dropped as they're read.
- The vault is emptied before each stone is offered.

README.md also said that a total has at least the later rings' marks. Fines for earlier rings can take it lower: a Glass Eye that begins with eight rings of 0.1 mm and ends with an exact ring gets -75 and 100. The claim allows for that, and the judge is right.
