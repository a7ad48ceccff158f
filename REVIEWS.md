# Reviews

## 2027-01-08, at 0119477

Two small bugs, both in how a figure is shown. I found no wrong verdict, no panic and no lost work.

### What I tried

All of it was on the built page, in Chromium.

- 482 generated sequences, with and without tables, at drawn tilts, per-coil limits and windows, against a separate model. The meters, headline, step, first row and areas in both units all agreed. So did heating and the warning, which were compared on the shorter sequences.
- Odd text and files: huge and tiny exponents, decimal commas, a byte-order mark, CR and CRLF, UTF-16, and a file that's empty, cut short or given twice. Each was read rightly or refused.
- The largest inputs: 20,000 corners with 23,176 rows, 4,096 steps of 12 corners, and an hour at 1,000 mT/m with an hour's window. A tilt took up to 2.4 s, a reload up to 7 s, and the charts over the sliders 64 s.
- Two tabs, reloads, full storage, replacing the saved sequence, changing the unit by keyboard, dragging one cursor past another or off the plots, and phones 360 to 390 pixels wide.

A slash with spaces round it parts the lines of a text.

### Bugs

1. **On a phone, Z's running area is cut off, and can read as a thousandth of itself.**
   - Input: on a screen 360 pixels wide, open Diffusion lobes, choose cycles/m, press *Whole*, and put a cursor at 300000 ms.
   - Right answer: Z 124,794,588.02 over the *Running area* plot, as on a wide screen.
   - What it did: it shows "Z 124,794" at the screen's edge, with no sign that there's more. The page doesn't scroll sideways, and with one cursor there's no *Areas* table to read. At 390 pixels the decimals are lost, and at 360 so are those in mT/m·ms. The last closing note mentions the cut, but README.md doesn't.
2. **The repetitions of a hottest window lack their commas.** This one is only cosmetic.
   - Input: `table pe 0 to 40 in 4096 / 300 pe 0 0 / 5000 pe 0 0 / 5300 0 0 0`, with the starting limits.
   - Right answer: "spans repetitions 4,093 to 4,096", since README.md says that repetitions have commas from 1,000 up.
   - What it did: "spans repetitions 4093 to 4,096", in the verdict and under *Where*. With a window of 5 ms it says "lies in repetition 4096", and with 6 ms "straddles repetitions 4095 and 4096".

### For the owner to decide

These look deliberate, or README.md names them, but they could mislead someone.

1. **Should a phone say where the running area starts from?** It leaves out "since repetition 1 began". Open One trapezoid at 390 pixels, put a cursor at 3.9 ms, zoom out once and pan right. X's figure goes from 48.000 to 24.000 though the cursor hasn't moved, and the label is just "mT/m·ms".
2. **Are shares of a millionth fine enough at small tilts?** README.md said that a tilted area is good to about six figures, but a coil with a small share gets fewer. Take `1000 20 0 0 / 1000000 20 0 0 / 1001000 0 0 0`, from 0 to 1,001 ms. Turned by 1°, Y has 14,861.24 cycles/m for 14,861.59. Tilted by 1° about X as well, Z has 259.72 for 259.37.
3. **Should the verdict give the worst peak as well as the first?** For `table pe 31 40 80 / 200 pe 0 0 / 400 0 0 0` it says "It reaches 155.0 T/m/s, against a limit of 150", while that coil reaches 400.0 in step 3. The meter has it right, but the sentence suggests that a 4% cut would do.
4. **Should the page say when saved limits can't be read?** With a strength limit of 10 saved, and the saved text then cut short, it opened with 40 and no notice. So it could pass a sequence on limits that nobody entered.
5. **Should a verdict say when rounding may have decided it?** `10 1.5004 0 0 / 20 0 0 0` is 150.04 T/m/s, and passes a limit of 150. Only the editor mentions the rounding.

Two other gaps that README.md names were too small to hurt. On `time_s x y z / 600 25 0 0 / 601 0 0 0`, the coil is said to overheat 2 ms late. A window that starts between two microseconds was 0.05 mT/m RMS hotter than the one found, but that took ramps of 40,000 T/m/s.

## 2027-01-08, again, at 6a418a5

Three small bugs, all with cursors. I found no wrong verdict, no panic and no lost text. The code hasn't changed since the review above, so its bugs and questions stand.

### What I tried

I looked where that review didn't, on the built page in Chromium.

- What's drawn and listed, for 167 short generated sequences, against a separate model that visits every microsecond. The curves, scales, red stripes and figures agreed in 668 views. So did all 996 rows for strength and slew, with their steps, and samples of where a row leads and of the charts over the sliders.
- Taps, pinches and scrolling by emulated touch. Shortcuts in dialogs, selects and tabs, and with Ctrl. Short windows, and phones on their side.
- Sorting the breaches by each column, and scrolling through 2,000 of them.
- Each sample sent through the editor and a reload, a download opened again after it was replaced, a draft left by Escape, odd names, and storage that's blocked. A key in the largest texts took 0.2 s.
- 1,381 random actions, mostly on sequences at the limits, from 1 µs to 1,800,000,000 repetitions, while a second tab replaced the sequence now and then.

### Bugs

1. **A pinch that starts near a cursor doesn't zoom, and changes the measurement.**
   - Input: on a touch screen 390 pixels wide, open One trapezoid, and tap cursors at 0.3 and 1.7 ms. Put one finger 10 pixels to the right of A, and then another at 1.2 ms. Pinch each in by 60 pixels.
   - Right answer: the view zooms out, since README.md says "pinch to zoom", and A to B stays 24.000 mT/m·ms. A pinch away from the cursors does zoom, and leaves them alone.
   - What it did: the view stayed as it was, A moved to 0.746 ms, and the area became 17.080. The table is off the screen then, and the move can't be undone.
2. **"Press C and type a time", as README.md says to, doesn't set the time.**
   - Input: open One trapezoid. With the focus in no field, press C, type `1.05` and press Enter.
   - Right answer: cursor A is at 1.05 ms.
   - What it did: A stayed at 0.6 ms, and the digits ran as shortcuts, so the view jumped to the whole sequence. The cursor's field has to be clicked first, or reached by 39 presses of Tab.
3. **At some zooms, a cursor at the very end of the sequence vanishes.**
   - Input: open One trapezoid, add a cursor, enter 10 ms for it, and press *Whole*. Turn the wheel in by four notches of 120 pixels, to "3.01 ms of 10 ms". Move the pointer off the plots, and press → until the view stops.
   - Right answer: the cursor is at the right edge, and X's running area reads 48.000, as after five notches.
   - What it did: the cursor isn't drawn, the figures over the plots are blank, and the axis lacks "10 ms". It happened at 3 of the 24 zooms that I tried, here and on Echo-planar train.

### For the owner to decide

1. **Should a header behind a `#` be noticed?** NumPy's `savetxt` writes headers that way. `# time_ms read phase slice / 300 30 0 0 / 700 30 0 0 / 1000 0 0 0` is read in µs, and gets "All three coils stay within their limits". Without the `#`, X trips on heating at 249.931 ms. The only sign is "4 corners in 1 ms" in the summary.
2. **Should a sequence of over half an hour be warned about its seam?** Only whole passes that fit in an hour are tried, as README.md says, so it never is. `time_ms x y z / 1 30 0 0 / 9 30 0 0 / 10 0 0 0 / 1859990 0 0 0 / 1859991 30 0 0 / 1859999 30 0 0 / 1860000 0 0 0` passes with no warning. The same two pulses in 30 minutes are warned of a trip 4.801 ms into the second repetition.
3. **Should the table of breaches go back to its top for a new sequence?** Turn Echo-planar train by 30°, scroll to the last row, and choose Diffusion lobes. The headline is about Y's strength at 4.585 ms, but the rows in view begin at 55.65 ms, and are all about slew rate.
