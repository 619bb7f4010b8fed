# Rice Seed Soaking Guide

A web page that takes rice seed through floating, rinsing, soaking, sprouting and counting. Its soak timer runs on warmth: a day in 12 °C water adds 12 degree-days, and a big grain swells as they add up. There's no server, and your batches are saved in your browser. It's written in Stet, whose pages are experimental, and has only been tried in Chromium.

    stet run --watch    # serves the page, with Node 22.15 or later
    stet test           # runs the tests
    stet prove          # proves the claims
    stet release        # writes the site to site/dist

## Using it

1. Tick off the floating and the rinsing, start the soak, and pick your sowing day.
2. Enter the water's temperature morning and evening. **Earlier…** is for a reading that you forgot to enter, and the pencil in the log corrects one. Tick **Also for** to give the reading to other tubs that stand beside this one.
3. Change the water when the second timer calls. It calls on the page and in the tab's title, so it can't reach you while the page is closed. Your real seed calls during a practice run too.
4. At the target, drain the tub and tick that off. If you tick late, correct the time with its pencil. Sprout the seed, and count a sample to see whether to sow or wait.
5. Press **I've sown it**, and the batch is kept under **Past batches** for next spring.

The **targets** start at 100 degree-days, fresh water every 24 hours, 36 hours of sprouting and 80% sprouted. These and the page's tips are common rules of thumb, so adjust them to your variety.

**Noon on the sowing day** is the one deadline. Seed that's expected on that day by noon exactly is right on it. Any later is late, and the plan says to use warmer water or sow later, or to keep the water as warm if her latest reading is already enough to catch up. But a count that meets your goal at any hour of that day is right on it too.

**The sowing day is always one that you chose.** A day from the calendar is taken at once, and one that you type when you leave the field or press Enter. An impossible or half-typed date keeps the day that you had, and the page says so. Emptying the field clears the day.

The bar at the bottom **skips ahead in time** on a practice copy, and is purple until you go back to real time. **Peek at an example soak** opens one that's half done. A practice run belongs to the tab that began it, and ends when that's closed or reloaded, so the page always opens on your real batches in real time. It never undoes real entries that you make in another tab, and its copy doesn't follow them. A note beside the reading form says that entries won't be kept. Only your real seed's call for water gets through practice, so nothing tells you there that it's due to be drained, measured or counted.

## Several batches

- **New batch** asks for a name, adds an empty batch and shows it. Its targets come from the batch on show, else the last one sown, else the starting ones. A first visit has "Batch 1", and so does a save from when there was only one batch.
- Six can be under way. A name has 1 to 30 characters after trimming spaces, and no two under way may share one, ignoring case. A letter with its accents, or an emoji, is one character.
- The name stays at the top of every step, with buttons to rename the batch and to delete it. Deleting needs a yes, and has no Undo.
- **The round** lists the batches under way in the order added. Each shows every job that's due, longest due first, or else its next job. One that's unstarted, or drained short of its target, has none, and says why. The jobs, in order for ties:
  - Drain, at the expected end of the soak, while the seed is in the water.
  - Fresh water, and then a reading, by their timers, while it's in the water.
  - Count, while sprouting is open, from when the plan asks for one until a count says to sow.
  - Sow, while sprouting is open, from the count that says to.
- Choosing a batch opens its current step, and choosing a job goes to its control. The tab's title names each batch that needs fresh water.
- Each tab has its own batch on show. The page opens on the one with the earliest job, and the first added of those that tie, or of all if none has a job. It chooses in the same way after she sows or deletes the one on show.
- **I've sown it** is on the Sprout and Count steps, and needs no count. It moves the batch to **Past batches**, where the last that she marked comes first. A sown batch calls for nothing, takes no entries, and frees its place and name. She can delete it, or reopen it as it was, unless six are under way or its name is taken. Sowing a reopened batch dates it afresh, so the first date is lost.
- A half-typed form or an open dialog never carries over to another batch, and Undo acts on the batches that it names. An entry or Undo for a batch that's now sown or deleted is refused, and says why.
- If another tab sows or deletes the batch on show, this one says so in place of its steps, and waits for her to choose another. If another tab makes an entry for a batch, an Undo for that batch is withdrawn.
- Skipping ahead copies all the batches, on one clock, and **To the target** goes by the one on show. Adding, renaming, sowing, reopening and deleting are then practice too. The example's practice run begins with no other batch. Leaving practice goes back to the real batch that was on show. If another tab has sown or deleted that, the page says so and waits for her to choose.

## One reading for several tubs

- The form for adding a reading has **Also for**, with a box for each other batch whose seed is in the water, in the round's order. With no such batch it isn't shown. It's there while the batch on show is drained too, for a forgotten reading, but not when starting a soak or correcting a reading.
- The boxes start unticked, and clear with the rest of the form. A batch that's drained, sown or deleted loses its box and its tick, and if it goes back in the water its box is unticked.
- **Add reading** gives the same temperature and time, now or earlier, to the batch on show and each ticked one. A notice names them, in the round's order, and the same batch stays on show.
- **It reaches all of them or none, and no other batch changes.** None gets it if the time is before the start of any of their soaks, or one has a reading at that minute. The form names the first such batch in the round, which may be the one on show, says why, and keeps what she typed and ticked. It doesn't offer to replace a reading.
- None gets it either if another tab has sown or deleted one of them, and this tab hasn't yet heard.
- With no box ticked, the reading is for the batch on show alone, with no notice, and she's asked before it replaces one.
- **A shared reading is one reading.** Correcting its temperature or time, **Replace it**, **Remove** and its Undo act on every batch under way that shares it, drained or not, from any of them. The correction dialog and the question before replacing name the others, and the Undo names them all.
- If the new time is before the start of any of those soaks, or another reading of theirs has that minute, none changes. The form names the first such batch in the round, and says why.
- Undo brings the reading back in all the batches that lost it, or in none if another reading has taken its minute in one. It leaves out one that has been sown or deleted since, and is refused if that's the batch where she pressed Remove.
- A sown batch keeps what it had. Once reopened, it shares only the readings whose time and temperature still match the others'. Correcting one that doesn't, so that they're equal again, doesn't join them.
- Readings that were typed separately stay separate, even if they're equal. So do those that were saved before shared readings were marked as such.
- Water changes, draining and counts are for one batch.

## The rules

These are proved, of the code in site/src/rules. The proofs stop short of the page itself, as "Where the proofs stop" explains.

**Corrections**

- **Correcting a reading is the same as typing it right.** Get its temperature or its time wrong, make other entries, and correct it: the batch is just what typing it right would have given. She may work on other batches, share readings or skip ahead in between. A mistyped correction can be put right in the same way.
- **Correcting a shared reading, from any of its batches, leaves every batch as if she'd typed it right.** Correcting one that was typed for one batch changes no other, even if that has an equal reading.
- **Correcting when the seed was drained or put back is the same as ticking on time.** After any such correction, the minutes that she has called dry add no warmth.
- Those comparisons leave out some things that could happen before she corrects the slip:
  - She changes or takes back that same entry.
  - She sows or deletes a batch that has the slip, opens the example or leaves practice.
  - The wrong time changes which other entries are refused.
  - A wrong clock records the same spell out of the water twice.
- She can't correct or remove a reading, or a time out of the water, that has changed since she saw it. A correction to a time out of the water is refused exactly as "Mending the record" says.

**The soak**

- **Sprouting opens exactly when the warmth target is reached and draining is ticked off,** even after a correction or a late reading. Once the soak has started, the tick always takes effect. At the target it opens sprouting at once, and short of the target no wait will.
- **Changing the water never resets the soak,** real or practice. A batch that's under way always accepts it, and only its list of water changes is altered.
- Each minute in the water adds warmth by the latest reading at that minute. Waiting never loses warmth, and seed gains none while it's drained.
- When the timer is said to be running or stopped, it does just that until the next entry. Otherwise she's warned of a reading, a draining or a putting back that's dated in the future.
- The water timer calls exactly when seed in the tub has gone a whole interval without fresh water.
- The expected end of the soak is the first minute at which the forecast water would reach the target. It has arrived exactly when the target has been reached. Neither rounding nor the grain's swelling makes a short soak look finished.

**Counting and sowing**

- A sample says to sow exactly when it meets the goal, and never when nothing has sprouted. The advice goes by the count that she entered last, unless that's from before the draining.
- The plan is early, on the day or late according to when the seed is expected to have sprouted. Until a count says to sow, noon is the deadline.
- Until sprouting is open and a count says to sow, the seed is never shown as already sprouted, or as in time for a day that has gone by.
- When the plan calls an unfinished soak late, it suggests a water temperature exactly when one of at most 35 °C would have the seed sprouted by noon on the sowing day. A soak with no finish in sight, as in water that stays at 0 °C, gets no such figure.
- She's told that her water is warm enough exactly when her latest reading is at or above that figure. A reading that's dated in the future doesn't count yet.

**Batches**

- **A shared reading reaches all of the batches that it's for, or none, and leaves every other as it was.** Each that gets it is just as if she had typed it there, but for a mark that says which batches it's for.
- It's accepted exactly when each of those batches is under way, had started its soak by that minute, and has no reading for that minute. If they're all under way, a refusal names the first in the round that can't take it, with the right reason. The list for "Also for" has just the other batches in the water, in the round's order.
- **A correction or a removal reaches every batch under way that shares the reading, or none, and no other.** Batches share a reading if it was entered for them together, and each still has it with the same time, temperature and mark. The change is accepted exactly when each would accept it alone. A correction leaves the same batches sharing it, and neither touches a sown batch.
- An Undo of a removal reaches all of its batches that are still under way, or none, and no other. That those are the ones that lost the reading is only tested.
- **Any other entry changes only the batch that it was made for,** and so do adding, renaming, sowing, reopening and deleting. All that one batch can do to another's record is to share a reading with it, or to block such a reading or a change to it. A batch that's sown or deleted takes no entry, and an entry for it can't reach a new batch of the same name.
- A batch that's under way records each entry that fits its soak, and the rest of the batch is left alone. A refusal changes nothing. A few entries are ignored without a refusal: one about a soak that hasn't started, a second start, and a second tick for draining.
- **The round has a job as due exactly when it's due** by that batch's own timers, plan and count. A batch has no job exactly when it's unstarted or drained short. The earliest job comes first, and one that isn't due stands alone, but the times that decide this are only tested.
- At most six are under way, in the order added, and no change gives two of them the same name. Adding, renaming, sowing and reopening are refused exactly as "Several batches" says. That names are compared ignoring case is only tested.
- Only deleting loses a batch, and reopening gives back the very one that was sown.
- Skipping ahead, and whatever is entered on the practice copy, leaves the real batches as they were, and doesn't silence their calls for water.

Two more rules are proved of every control, in app.stet, and rest on Stet's experimental model of a page:

- A batch is deleted only after a yes. That it's the batch that she was asked about is only tested.
- **Nothing is saved during practice,** or by going into it or out of it.

### Where the proofs stop

The proofs don't rule out a panic. They trust the device's clock, and the time that the page gives each entry. These are only tested:

- All that the page draws and says. That includes locking its steps, the log's lines, the time beside each job, how early or late the seed is, the reading form's call for a reading, and the marks for floating and rinsing.
- Which entry each control or Undo makes, and for which batch. That includes sending a shared reading to the batches that are ticked, and clearing those ticks.
- That no two shared readings get the same mark.
- Refusing a reading in the future, and the reason that a refusal gives, unless it's for adding a shared reading.
- Which batch the page opens on, a new batch's targets, opening in real time, the question before leaving practice, and which batch she's then shown.
- When the sowing day's field takes, keeps or clears the day.
- Saving, time zones, and the use of two tabs.

app.tests also plays whole soaks on the page beside a plain model, shed.tests does the same for the list of batches, and sharing.tests for shared readings that are corrected, removed and brought back while batches are sown and reopened.

Typed numbers are checked to be in range as the page runs. So is a save, which must also have valid logs of readings, no batch twice and at most six under way. A save that fails is replaced, with all its batches, by one new batch, and she's warned. Reload any tab that was open before an upgrade. The version that kept one batch can't read this one's save, and one that corrects a batch at a time would save shared readings as separate ones.

## Mending the record

- The tick for draining is one press, dated now. Its time is shown under it, with a pencil to correct it. Each earlier spell out of the water is shown there too, and she can correct either of its ends, or remove it, with Undo.
- Everything is then worked out afresh, including the water timer and which count applies. Readings, water changes and counts are all kept.
- A time in the future or before the soak's start is refused. So are a putting back that isn't after its draining, and an overlap with another spell out of the water, including the present one, which has no end yet. One may begin at the very minute that another ends.
- A correction or a removal is also refused if its entry has changed since she saw it. Every refusal says why, and changes nothing.
- Entries that a wrong clock dated ahead are mended in the same way.
- A forgotten reading can be added while the seed is drained, by the usual rules for readings. The tick and its time stay. The page doesn't call for readings while the seed is out, and one adds nothing then, though the latest still holds once the seed is back in.
- There's one Undo. It lasts ten seconds, and the next removal or water change takes its place. It won't bring a spell back over one that she has entered or corrected since.

## What the brief left open

- A reading holds until the next one, and degree-days count from 0 °C. Readings run from 0 to 45 °C with one decimal place at most, one to a minute, and can't be in the future. The first one's time is the start of the soak.
- A sample has 10 to 400 whole grains, and a whole number of them have sprouted, from 0 up to the sample. A form that refuses a temperature or a count says what's allowed, and keeps what she typed and ticked.
- The forecast trusts the latest reading for 12 hours, and then uses the average of the last two, so a cold morning doesn't swing it by days. **To the target** adds no readings, so it may land earlier or later than the forecast.
- Draining stops the timer, and can be ticked at any time. Seed that's drained early stays short until it goes back in, the record is mended or the target is lowered. Unticking later asks whether it really left the water.
- A correction or a higher target can close sprouting again. Ticks and counts are kept for when it reopens.
- The sprouting date goes by the clock, and a count that falls short puts it at least 12 hours after that count. If the date comes with no new count, it's shown as unknown and the plan asks for one.
- Going into the tub, or back into it, counts as fresh water. A change that a wrong clock dated in the future is ignored until its time comes.
- Moving the first reading past a draining leaves that where it is. To correct such a spell, she has to bring both its ends inside the soak, or remove it.
- The chores are a guide, and don't have to be ticked before the soak starts.

## The code

In site/src, rules/ has the rules, with no vars or views. state.stet saves the notebook and reads the clock, views/ has the steps and their page tests, and art/ has the drawings. saved/, at the top, records the saved layout (`stet doc SCHEMAS`).

The page uses Stet's look, tabs, dialogs, toasts, icons and data table. It leaves out widgets/relative_time, which follows the device's clock and so would be wrong after skipping ahead. The spells out of the water are a plain list, like the counts, as there are too few to sort or page. So is the round, which isn't tabs because each line holds several buttons. "Also for" is plain tick boxes, and not the combobox's MultiSelect, as there are at most five and all should be in view without typing. The graph is plain SVG, as this copy of Stet has no part for charts.
