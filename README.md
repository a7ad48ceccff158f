# Gradient Waveform Viewer

This web page shows an imaging magnet's technician why a test sequence trips the gradient amplifiers. It plots each coil's strength, slew rate, heating and running area, from an hour down to ten microseconds, and says which coil goes over which limit first. There's no server, so what you enter stays in your browser.

To start it, run this with Stet and Node 22.15 or later, and open the address that it prints.

    stet run --watch

Stet's pages are experimental, and this one has been tried only in Chromium. Its samples and starting limits are made up.

## Find out why a sequence trips

On a first visit, press *Paste or edit*, replace the text with this, and press *Plot it*.

    name One pulse
    repeat 50
    period 5 ms
    time_us  read  phase  slice
    100      20    0      0
    1200     20    0      0
    1400     0     0      0

The pulse climbs to 20 mT/m in 100 µs, which is too steep. The verdict says:

> **The X coil trips on slew rate at the very start**
>
> It reaches 200.0 T/m/s, against a limit of 150: 200.0 from read.

Press *Paste or edit* again, change the first corner's time from `100` to `200`, and plot it. Now it passes:

> **All three coils stay within their limits**
>
> The closest is slew rate on X, at 67% of its limit.

For a real sequence, go on like this:

1. **Enter your limits,** for all the coils or for each, and the heating window.
2. **Find the trouble.** *Show me*, any meter and any row of the table go to the place. Scroll or pinch to zoom, and drag to pan.
3. **Tilt the plane.** The chart over each slider shows every coil's load at every 5°.
4. **Measure areas.** Click the plots to place up to six cursors, which snap to corners, or press C and enter a time in the new cursor's field.

## The rules

### Writing a sequence

- Each corner is a line with a time, and then read, phase and slice in mT/m. Columns headed `x y z` mean the same three axes. A text can list 20,000 corners.
- The corners make one **repetition**, which lasts for the `period`, and starts and ends at 0. A jump is refused, since its slew rate would be infinite.
- The example's first four lines are optional. Times are in µs, unless a header has `time_ms` or `time_s` for them all. They must be whole microseconds, and the whole sequence must fit in an hour.
- Strengths are within ±1,000 mT/m. They're rounded to 0.001 mT/m by their written digits, with halves going away from zero, so 0.5005 becomes 0.501. The editor counts every corner's strength that rounding changes, in each step.
- A `#` begins a comment. But scripts put headers behind one, so a line that begins with `#`, any spaces and `time_`, in either case, is refused unless the text would read the same without that `#`.

### Tables and steps

A table changes a strength from one repetition to the next.

    table pe -20 to 30 in 3        # evenly spaced, with both ends
    table dx 30 0 -21.2            # or listed
    200      dx    pe     0
    700      dx    pe     -0.5*pe
    900      0     0      0

This is "4 corners every 900 µs, in 3 steps, played once". It passes, with X and Y just reaching their slew rate limit.

- Each **step** is one repetition. A **pass** plays every step once, and `repeat` counts passes. Without tables, a pass is one repetition.
- Tables go above the corners, and step together. All have the same number of steps, from 2 to 4,096. Listed corners times steps may be up to 50,000.
- A name is letters of any alphabet, and case doesn't matter. It must be defined once, and used. Cells are separated as a corner's are, but spaces will always do beside the name, as in `table dx 30, 0, -21.2`.
- A table's values are rounded as strengths are, and then so is each multiple. The values may be beyond ±1,000 mT/m, if no corner's strength is.
- A mistake is refused at its line, whichever step it's in. If even one pass is over an hour, the first table is blamed.
- Repetitions are numbered on through the passes, while steps start again from 1. Both have commas from 1,000 up. A **seam**, where two meet, belongs to the later step, and the very end to the last.

### Tilt and limits

- With no tilt, read is on X, phase on Y and slice on Z. The plane is turned in itself, then about X, and then about Y, in whole degrees. Only the *Imaging plane* controls change the tilt.
- A coil that just reaches a limit is within it.
- Heating is the RMS strength over the window that ends at each moment, and isn't a thermal model of any real amplifier. Windows run across steps and passes, and time outside the sequence counts as quiet.
- The heating window is from 0.1 ms to an hour. Any other entry is refused, and a shorter one that was saved opens as 0.1 ms.

### The verdict

- A sequence is judged as it's written. If it passes, but would trip with the largest `repeat` that fits in an hour, a warning gives that trip's coil and time.
- For strength or slew rate, the verdict and *Show me* are about the first stretch that's over. The verdict adds the peak on that coil's meter, unless the two read the same. For heating, they're about the hottest window.
- With tables, the headline and the warning end with the step.
- A peak gets more places where rounding would put it on the wrong side of its limit. One that's over by less than 0.0005 is written as in “>40”.

### The table of breaches

- The table lists each stretch that's too strong or too steep. A stretch ends with its repetition. Sorted by *Begins*, the first row begins at the headline's time.
- With the steps laid over each other, stretches of one coil and limit share a row if their whole microseconds overlap, directly or through others. Touching isn't enough.
- *Begins* and *Lasts* are those of a row's first stretch. *Peak* and *Of limit* are those of its worst, or the earliest of a tie, and pressing the row goes there. *Where* lists up to four runs of steps, and counts the rest.
- Heating has one row for each coil, and the plots mark the rest. The row begins when the coil first overheats, and lasts “—”, which sorts as zero. It gives the worst window under *Where*, and goes there.

### Plots and areas

- The figures over the plots are read under the pointer, or else at the newest cursor in view. They show whole at any width from 360 pixels, on more lines if need be.
- The running area counts from the start of the first repetition in view.
- Two fingers zoom wherever they land on the plots or their margins, and place no cursor. One finger drags a cursor, which goes back if a second lands.
- *Area unit* changes only the *Areas* table, and the *Running area* plot's label, scale and figures. 1 mT/m·ms is 42.577478 cycles/m, a distance in k-space that's always hydrogen's.
- An area has three places in mT/m·ms and two in cycles/m, each rounded from the corners' own area. So 0.0004 mT/m·ms shows as 0.000, or as 0.02 cycles/m.
- A scale writes millions with M, and from 10,000M up, thousands of millions with G.

### What's saved

- A first visit opens the Echo-planar train, with no tilt and with areas in mT/m·ms.
- The browser keeps the limits, the area unit and one sequence of your own, which all tabs share. Each tab keeps its tilt. Cursors go at a reload or any change of sequence.
- Plotting replaces the saved sequence, as the editor warns. *Use X's for all* and *Clear* can't be undone.
- Text that hasn't been plotted isn't saved, so the page asks before it's left or replaced by a file.
- If the saved text is refused, a sample opens instead, and *Paste or edit* has the text to mend.

## Known limits

A very close call can go either way:

- Rounding can turn a verdict, and only the editor mentions it. 1.5004 mT/m in 10 µs is 150.04 T/m/s but passes a limit of 150, and 0.1495 mT/m in 1 µs trips one of 149.6.
- Each axis's share of a coil is rounded to a millionth. That can move a strength by 0.00006 mT/m when the axes are within 40, and an area by half a millionth of each axis's area. With 20,000 mT/m·ms on read, turned by 1°, Y shows 349.040 and not 349.048.
- Heat is rounded the coil's way, so one that's less than 0.001 mT/m RMS over may pass.
- Heating windows start on whole microseconds. One that starts between two can be a little hotter, most of all with very short ramps at its edges.

The page has these other limits:

- Large texts are slow. With 20,000 corners, a tilt took about half a second, and the sliders' charts 12 seconds. With 50,000 in all steps, they took up to 3 and 90 seconds.
- A pass of over half an hour is never warned, since a second doesn't fit in the hour.
- Saved limits or a saved unit that can't be read give way to the starting ones with no notice.
- A phone doesn't say where the running area counts from, so a figure can change unexplained as the view moves.
- The table of breaches stays scrolled when the sequence changes, which can hide the headline's row.
- After C, digits run as shortcuts until the cursor's field is given the focus.
- At some zooms, a cursor at the very end isn't drawn, and the figures over the plots are blank.
- An empty cell between tabs is skipped, so the cells after it move one column left.

## What's proved, and what's only tested

A proof covers every input. The tests compare generated sequences with a plain model that visits every microsecond, and check the page against answers worked out by hand. All the proofs have three gaps:

- **They start from rounded strengths and shares.** Reading the text, with its headers and tables, is only tested. So are the rounding, and the rotation that gives the shares.
- **They cover the calculations, and not the page.** It's only tested that the page passes on what's entered and shows what comes back. That includes the controls, zooming, drawing, the area unit, the table's figures, the sliders' charts and saving. It also includes that a sequence never changes the tilt, and that zooming never changes a cursor. Touch is only emulated.
- **They say that an answer is right, and not that there always is one.** Areas are proved never to overflow. Elsewhere an overflow would stop the calculation, and it's only tested that none does.

**Areas.** It's proved that any valid corners are accepted and kept as they are, and that a coil's waveform has exactly those corners. The area from the start is the sum of their trapezoids, rounded to its last place. A selection is the difference of two such areas, so it may be off by one there, and the same pulse may differ by one in another repetition. The selections go through every cursor once, in order and end to end, and add up exactly to the whole in either unit.

**Limits.** It's proved that each coil plays its own shares of the axes, and is held to its own limits. It's found too strong or too steep exactly when some microsecond or ramp is, in either direction. Setting one limit changes no other, nor the window, and raising a saved window to 0.1 ms changes nothing else. Refusing a shorter entry is only tested.

**Heating.** Heat is worked out on a copy of the waveform that's proved to stay within 0.001 mT/m of it. The proofs cover every window that fits in the sequence and starts on a whole microsecond, including those across seams. A coil that passes has none more than 0.001 mT/m RMS over its limit. If it trips, the listed window is over or within 0.001 of that, and no other is more than 0.002 hotter.

Which window is the very hottest, and when a coil first overheats, are proved for the copy alone. On a ramp of minutes, that moment can be milliseconds late. The formula for a ramp's heat, the RMS figure shown, and that a coil exactly at its heating limit passes, are only tested.

**Breaches and rows.** It's proved that the meters and the breaches agree on what's over. Every microsecond that's too strong or too steep lies in a breach, or at the same place in a later pass. Each breach begins when its coil is over, or for strength at most a microsecond before. Every breach is in a row, which has only found breaches of one coil and limit, and counts just the steps that they begin in, once each. With tables, stretches that overlap share a row.

It's only tested that a breach lasts no longer than it should and ends with its step, and that unlinked stretches have separate rows. The same goes for which stretch is worst, the rows' order and the words under *Where*.

**The verdict.** It's proved to be all clear exactly when no coil is found to be over. Otherwise it names the coil and limit that are first found to be over, and has the figure on their meter. There's a warning exactly when the sequence passes but an hour of it would trip, and it names the coil and limit that would trip first. The proofs about heat hold for that hour too.

Peaks and percentages are only tested, including that a meter has its coil's worst, and that a peak is written on its own side of the limit. So are the times and other words of the verdict and the warning, and that the warning agrees with entering the larger `repeat`.

**Steps.** It's proved that any valid steps that fit in an hour are accepted. The sequence has just their corners, each step a period after the last, so all the proofs above hold across steps. Each coil has the same waveform and heat as if they were written out by hand, and the step that's found for a time is the one that's playing. It's only tested that the meters, areas, headline and warning then come out as by hand, and that the words name the right step.

## Working on it

    stet prove      # proves the claims
    stet test       # runs the tests, of which the page's need Chromium
    stet release    # writes the site to site/dist

In site/src, rules/ has the arithmetic and its proofs, with the longer ones in rules/lemmas/. A sequence's text is read by rules/notation.stet, whose parts are in rules/notation/. Then plot/ makes shapes and words, state/ has the page's vars, and views/ draws them. In the code, `period` is always the length of a repetition, and `pass` that of a pass. The tests' model is rules/sketches.tests, and the page tests' helpers are in views/reading.tests.

The page uses Stet's look, data_table, panes, gestures, code_view, uploads, icons, dialog, tabs, toasts, tooltips and shortcuts. It leaves these:

- extra/zoomable enlarges a finished picture both ways, but these plots zoom in time alone and are drawn again at each scale.
- widgets/range_slider has two thumbs, and can't place six cursors to a microsecond in an hour.
- widgets/menus isn't needed for one short list of sequences.
