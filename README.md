# Rice Seed Soaking Guide

A web page that takes rice seed through floating, rinsing, soaking, sprouting and counting. Its soak timer runs on warmth: a day in 12 °C water adds 12 degree-days, and a big grain swells as they add up. There's no server, and the batch is saved in your browser. It's written in Stet, whose pages are experimental, and has only been tried in Chromium.

    stet run --watch    # serves the page, with Node 22.15 or later
    stet test           # runs the tests
    stet prove          # proves the claims
    stet release        # writes the site to site/dist

## Using it

1. Tick off the floating and the rinsing, start the soak, and pick your sowing day.
2. Enter the water's temperature morning and evening. **Earlier…** is for a reading that you forgot to enter, and the pencil in the log corrects one.
3. Change the water when the second timer calls. It calls on the page and in the tab's title, so it can't reach you while the page is closed.
4. At the target, drain the tub and tick that off. Sprout the seed, and count a sample to see whether to sow or wait.

The **targets** start at 100 degree-days, fresh water every 24 hours, 36 hours of sprouting and 80% sprouted. These and the page's tips are common rules of thumb, so adjust them to your variety.

The bar at the bottom **skips ahead in time** on a practice copy, and is purple until you go back to real time. **Peek at an example soak** opens one that's half done.

## The rules

These are proved, of the code in site/src/rules:

- **Correcting a reading is the same as typing it right.** Get its temperature or its time wrong, make any other entries, and correct it: you have the very batch that typing it right would have given. This covers entries that would be accepted either way, and that don't themselves correct or remove that reading.
- **Sprouting opens exactly when the warmth target is reached and draining is ticked off.**
- **Changing the water never resets the soak.** It's always accepted, and alters nothing but the list of water changes.
- The timer is the sum, over each minute that the seed was in the water, of the latest reading at that minute. Waiting never loses warmth, and drained seed gains none.
- The expected end of the soak has arrived exactly when the target has been reached. Rounding never makes a short soak look finished.
- A sample says to sow exactly when it meets the goal, and never when nothing has sprouted.
- Skipping ahead, and whatever is entered on the practice copy, leaves the real batch as it was.

These are only tested: the dates that are forecast, the advice about the sowing day, the exact times of the water and sprouting timers, recording when the seed left the water and went back, which count the advice goes by, saving, time zones, the use of two tabs, and all that the page draws and its controls do.

## What the brief left open

- A reading holds until the next one, and degree-days count from 0 °C. Readings run from 0 to 45 °C, one to a minute, and can't be in the future. The first one's time is the start of the soak.
- The forecast trusts the latest reading for 12 hours, and then uses the average of the last two, so a cold morning doesn't swing it by days. **To the target** adds no readings, so it may land earlier or later than the forecast.
- Draining stops the timer, and can be ticked at any time. Seed that's drained early stays short until it goes back in, a reading is corrected or the target is lowered. Unticking later asks whether it really left the water.
- A correction or a higher target can close sprouting again. Ticks and counts are kept for when it reopens.
- The chores are a guide, and don't have to be ticked before the soak starts.

## The code

In site/src, rules/ has the rules, with no vars or views. state.stet saves the notebook and reads the clock, views/ has the steps and their page tests, and art/ has the drawings. saved/, at the top, records the saved layout (`stet doc SCHEMAS`).

The page uses Stet's look, tabs, dialogs, toasts, icons and data table. It leaves out widgets/relative_time, which follows the device's clock and so would be wrong after skipping ahead. The graph is plain SVG, as this copy of Stet has no part for charts.
