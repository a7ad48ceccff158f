# Gradient Waveform Viewer

A web page that shows why a scanner's test sequence trips its gradient amplifiers. It plots each coil's strength, slew rate, heating and running area, from a whole hour down to ten microseconds, and says which coil goes over which limit first. There's no server, and what you enter stays in your browser.

It's written in Stet, whose pages are experimental, and has been tried only in Chromium. The samples and the starting limits are made up.

    stet run --watch    # serves it on this computer (it needs Node 22.15 or later)
    stet prove          # proves the claims
    stet test           # runs the tests, of which the page's need Chromium
    stet release        # writes the site to site/dist

## Using it

1. **Choose a sample,** or press *Paste or edit* to give your own corner points.
2. **Enter your limits,** for all the coils or for each, and the length of the heating window.
3. **Find the trouble.** *Show me*, any meter and any row of the table go to the place. Scroll or pinch to zoom, and drag to pan.
4. **Tilt the plane.** The chart over each slider shows every coil's load, in steps of 5°.
5. **Measure.** Click the plots to place up to six cursors, which snap to corners, or press C and then enter a time in the new cursor's field. The curves are read under the pointer, or else at the newest cursor in view. *Area unit*, over the plots, gives areas in mT/m·ms or in cycles/m.

Each line of a sequence is a corner: a time in µs, and then read, phase and slice in mT/m. The first four lines here are optional, and all the corners' times are in one unit.

    name One pulse
    repeat 100
    period 5 ms
    time_us  read  phase  slice    # or time_ms, or time_s
    200      20    0      0
    1200     20    0      0
    1400     0     0      0

A `#` begins a comment, which is skipped. The exception is a line that begins with `#`, any spaces and then `time_`, in capitals or not, since scripts write headers that way. It's refused unless the text would read just the same without that `#`, so remove the `#` or the whole line.

A table, above the corners, changes a strength from one repetition to the next. A corner's strength may then be `pe`, `-pe` or a multiple such as `0.5*pe`.

    table pe -20 to 30 in 3        # evenly spaced, with both ends
    table dx 30 0 -21.2            # or listed
    200      dx    pe     0
    700      dx    pe     -0.5*pe
    900      0     0      0

## Rules that the brief doesn't give

- Heating is the RMS strength over the window that ends at each moment, with the coils at rest before the start. It isn't a thermal model of any real amplifier.
- A coil that just reaches a limit is within it. Heat is worked out on straight pieces whose slopes are rounded, and the rounding goes the coil's way, so one that's less than 0.001 mT/m RMS over may pass too.
- A sequence is judged as it's written. If it's shorter than the heating window, the rest of the window counts as quiet.
- A sequence that passes gets a warning exactly when repeating it for up to an hour would trip a coil, as in "If it kept repeating, the X coil would trip on heating at 14.801 ms." The coil and the time are those of the verdict that it would get with the largest `repeat` that fits in an hour, at the same tilt, limits and window. So it adds single repetitions, or with tables, whole passes. The headline, meters, table and plots are still about the sequence as it's written.
- The heating window is from 0.1 ms to an hour, and any other entry is refused. Limits that were saved with a shorter one open with 0.1 ms, and keep their other values.
- Heating windows start on whole microseconds. One that starts between two can be a little hotter, most of all where ramps of a few microseconds lie at its edges.
- A verdict on strength or slew rate gives the peak of the first stretch. It then adds the same coil's peak for that limit over the whole sequence, as its meter writes it, unless the two would read the same: "At its worst it reaches 60.00 mT/m." A verdict on heating already gives the hottest window.
- A peak gets more places where rounding would put it on the wrong side of its limit. One that's over by less than 0.0005 is written as in “>40”.
- Without tables, every repetition is the same. Each starts and ends at 0. A jump is refused, since its slew rate would be infinite.
- Times are whole microseconds, up to an hour in all. A text can list 20,000 corners, however few its steps. At that size a tilt took about half a second here, and the charts over the sliders 12 seconds.
- Strengths are within ±1,000 mT/m, and are rounded to 0.001 mT/m before anything is checked or measured. That goes by the digits as they're written, with halves going away from zero, so 0.5005 is 0.501 with or without tables. The editor says when it will round any, however slightly. On a short ramp that can turn the verdict either way: 1.5004 mT/m in 10 µs is 150.04 T/m/s and passes a limit of 150, and 0.1495 mT/m in 1 µs trips one of 149.6.
- With no tilt, read is on X, phase on Y and slice on Z, and columns headed `x y z` are taken as those three axes. The plane is turned in itself, then about X, and then about Y, in whole degrees. Each axis's share of a coil is rounded to a millionth, which can move a strength by up to 0.00006 mT/m when the axes are within 40.
- The browser keeps the limits, the area unit and one sequence of your own, which every tab shares. Each tab keeps its tilt. Text that hasn't been plotted isn't saved, so the page asks before it's left or replaced by a file.
- If the saved sequence's text is refused, a sample opens in its place, and *Paste or edit* has the text to mend.
- Nothing more is saved. Cursors go at a reload and at any change of sequence. Plotting a sequence replaces the saved one in every tab, as the editor warns. *Use X's for all* and *Clear* can't be undone.
- A first visit opens on the Echo-planar train with no tilt. Only the *Imaging plane* controls change a tab's tilt, so choosing, editing or plotting a sequence never does.
- Two fingers zoom wherever they land on the plots or in their margins, in either order, and place no cursor. One finger drags a cursor, which goes back if a second lands before it lifts.
- Every figure over a plot shows whole, in either unit, at any width from 360 pixels. Those that don't fit go on another line.
- The table of breaches lists each stretch of a repetition that's too strong or too steep. For heating it has a row for each coil, and the plots mark the rest. That row begins when the coil first overheats, and lasts “—”, which sorts as zero. It gives the worst window's times under *Where*, and it and *Show me* go to that window.
- If a coil trips and the table is sorted by *Begins*, its first row begins at the time in the verdict's headline.

### The area unit

- An area in cycles/m is a distance in k-space. 1 mT/m·ms is 42.577478 cycles/m, as for hydrogen, and there's no choice of nucleus. A first visit has mT/m·ms.
- The unit applies to the *Areas* table, and to the *Running area* plot's label, scale and figures. The curves keep their shape. Changing it changes no verdict, warning, meter or breach, and moves neither the cursors nor the view.
- An area has three places in mT/m·ms and two in cycles/m. Each is rounded from the corners' own area, and not from the other figure. So 0.0004 mT/m·ms shows as 0.000, or as 0.02 cycles/m.
- The plot's scale writes millions with M, and from 10,000M up, thousands of millions with G.

### Tables and steps

- A table's name is letters alone, of any alphabet, and case doesn't matter. Its cells are separated as a corner's are, though spaces will always do on either side of the name, as in `table dx 30, 0, -21.2`.
- All tables have the same number of steps, from 2 to 4,096, and step together. Each step is one repetition, and `repeat` counts passes through all the steps. Repetitions are numbered on through the passes, and steps start again from 1.
- A table's values are rounded to 0.001 mT/m, and then so is each multiple, with halves going away from zero. The editor counts each corner's strength that either rounding changes, in each step. A table's own values may be beyond ±1,000 mT/m, so long as no corner's strength is.
- Listed corners times steps may be up to 50,000. At that size a tilt took 1 to 3 seconds here, and the charts over the sliders up to a minute and a half.
- All the passes have to fit in an hour.
- These are refused, at their line: a name that's unknown, defined twice or never used; a table of the wrong length, or below a corner; the first corner too many; and a corner that breaks a rule in any step. If even one pass is over an hour, the first table is blamed.
- Every step is tilted, checked, plotted and measured, and heating windows run across steps and passes. *One repetition*, the seams and the running area's origin go by single repetitions.
- The headline and the warning end with the step. A seam belongs to the later step, and the very end to the last. Step numbers have commas from 1,000 up, as repetitions do.
- A stretch that's too strong or too steep ends with its repetition. With the steps laid over each other, stretches of one coil and limit that overlap, directly or through others, share a row. Those that only touch don't. That goes by the whole microseconds that the page shows for them.
- A row's *Begins* and *Lasts* are those of its first stretch to be played. *Peak* and *Of limit* are those of its worst, or the earliest of a tie, and pressing the row goes there. *Where* lists up to four runs of steps, and counts the rest. The headline and *Show me* are about the first stretch.

## Known limits

- Only the editor mentions rounding. A verdict doesn't say when rounding may have decided it.
- Saved limits that can't be read give way to the starting ones with no notice, and so does a saved unit.
- A pass of over half an hour is never warned, since a second one doesn't fit in the hour.
- A phone doesn't name the running area's origin, which is the start of the first repetition in view. So a figure can change as the view moves.
- The table of breaches stays scrolled when the sequence changes, which can hide the headline's row.
- After C, a time is typed in the cursor's field, which has to be given the focus first. Until then, digits run as shortcuts.
- At some zooms, a cursor at the very end isn't drawn, and the figures over the plots are blank.
- An empty cell between tabs is skipped, so the cells after it move one column to the left.

## The rules, and how they're checked

The rules are in site/src/rules, and the verdict is in site/src/plot/verdict.stet. Three gaps apply to all of them:

- **The proofs start from rounded numbers.** Strengths are rounded to 0.001 mT/m, and a tilt's shares to a millionth. Every area, limit and verdict below is proved for those, and not for the text as it was typed, so a very close call can go either way. Reading the text, working out its tables, the rounding and the rotation that gives the shares are only tested.
- **They cover the calculations, and not the page.** That the page passes on what was entered and shows what comes back is only tested. So are the controls, zooming, drawing, the figures in the table of breaches, the charts over the sliders, saving, and that a sequence never changes the tilt.
- **They say that an answer is right, and not that there always is one.** Working out an area is proved never to overflow. Elsewhere an overflow would stop the calculation, and it's only tested that none does.

The tests compare generated sequences with a plain model that visits every microsecond, and read the page's figures and curves back against answers worked out by hand.

**Areas come from the original corner points, and adjoining selections add up to the whole.**
- Proved: once they're read, any valid corners are accepted and kept as they are, and a coil's waveform has exactly those corners.
- Proved: the area from the start of the sequence is the sum of their trapezoids, rounded to 0.001 mT/m·ms or 0.01 cycles/m. A selection is the difference of two such areas, so it may be off by one in its last place, and the same pulse may differ by one in another repetition.
- Proved: the selections go through every cursor once, from the earliest to the latest, and each begins where the last one ended. Their areas add up to the whole exactly, in either unit.
- On a tilted coil, the rounded shares can add an error of up to half a millionth of each axis's area, however little of it the coil plays. With 20,000 mT/m·ms on read, turned by 1°, the Y coil shows 349.040 and not 349.048.
- Only tested: that the table and the plot use the chosen unit, the plot's scale, and that changing the unit changes nothing else.

**Limits are checked on each physical coil after tilting.**
- Proved: each of the three coils plays its own shares of the three axes, and is held to the limits entered for it. It's found too strong or too steep exactly when some microsecond or some ramp is, in either direction. Setting one limit changes no other, nor the window.
- Proved: the verdict is "All three coils stay within their limits" exactly when no coil is found to be over. The meters and the breaches agree on which coils are over which limits.
- Proved: every microsecond that's too strong or too steep lies in a breach that's found, or at the same place in a later pass. With tables, one row may stand for many breaches, and its *Begins* and *Lasts* cover only the first.
- Proved: each breach begins when its coil is over, or for strength, at most a microsecond before. No coil is found to be over before the first breach, whose coil and limit the verdict names.
- Proved: a verdict that trips has the figure on the meter for the coil and limit that it names.
- Only tested: the peaks and percentages, including that a meter's figure is its coil's worst. It's also only tested that a peak is written on its own side of the limit, that a breach lasts no longer than it should, and that the rest of the verdict's words and its time are right.

**The worst heating window is found across the whole sequence, including windows that straddle two repetitions.**

Heat is worked out on a close copy of the waveform, which is proved to stay within 0.001 mT/m of it. The proofs cover every window that fits in the sequence and starts on a whole microsecond.
- Proved: a coil that passes has no window more than 0.001 mT/m RMS over its limit.
- Proved: if a coil trips on heating, the window that's listed is over the limit or within 0.001 of it, and no other is more than 0.002 hotter.
- Proved for the copy alone: that the listed window is the very hottest, and the moment at which a coil first overheats. On a ramp that lasts minutes, that moment can be milliseconds late.
- Only tested: that a coil exactly at its heating limit passes, that the formula for a ramp's heat is the integral of its square, and the RMS figure that's shown.

**A sequence that passes is warned if it would trip by repeating.**
- Proved: there's a warning exactly when the sequence passes as it's written, but would trip if it were played as many whole times as fit in an hour. The warning names the coil and the limit that would trip first. What's proved above about heat holds for that hour too.
- Only tested: the warning's time, and that it agrees with the verdict on the same corners entered with the larger `repeat`.

**A stepped sequence has the meters, areas, verdict and warning of its steps written out by hand.**
- Proved: once they're read, any valid steps that fit in the hour are accepted. The sequence then has every corner of every step, each step a period after the last, and no others. So all that's proved above holds for every step, and across their seams.
- Proved: at any tilt and window, each coil has the same waveform and the same heat in every window as for those corners entered with no tables.
- Proved: the step that's found for a time is the one that's playing then, with a seam in the later step and the very end in the last.
- Only tested: that the meters, areas, headline and warning do come out the same as by hand, and that the words name the right step.

**A row counts exactly the steps that are over there, and no stretch is left without a row.**
- Proved: every breach is in a row, and a row has only breaches that were found, all of one coil and limit. With tables, stretches that overlap are in the same row.
- Proved: a row counts just the steps in which its stretches begin, once each. That a stretch never runs on into the next step is only tested.
- Only tested: that stretches which aren't linked by overlaps end up in separate rows, which stretch is the worst, the rows' order, and how *Where* is written. The rows are compared with a model that plays each step alone.

**A text that's accepted would read the same without the `#` that begins a header's line.**
- Only tested, on generated texts with up to three headers.

**Zooming never moves, adds or removes a cursor.**
- Only tested, with generated pinches, keys and turns of the wheel. The touch screen is emulated.

**The heating window is at least 0.1 ms.**
- Proved: saved limits with a shorter window get 0.1 ms, and nothing else in them changes.
- Only tested: that a shorter entry is refused.

## The code

In site/src, rules/ has the arithmetic and its proofs (the longer ones in rules/lemmas/), plot/ turns that into shapes and words, state/ has the page's vars, and views/ draws them.

The page uses Stet's look, data_table, panes, gestures, code_view, uploads, icons, dialog, tabs, toasts, tooltips and shortcuts. It leaves these:
- extra/zoomable enlarges a finished picture in both directions. These plots zoom in time alone, and are drawn again at each scale, so they use extra/gestures.
- widgets/range_slider has two thumbs, and can't place six cursors to a microsecond in an hour.
- widgets/menus isn't needed for one short list of sequences, which is a plain select.
