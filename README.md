# Rice Seed Soaking Guide

This web page takes your rice seed through floating, rinsing, soaking, sprouting and counting. A soak is hard to judge because cold water slows it down, so the page's timer runs on warmth. A day in 12 °C water adds 12 degree-days, and a big grain swells as they add up. There's no server, and your batches are saved in your browser.

The page is written in Stet, whose pages are experimental, and it has only been tried in Chromium. With Stet and Node 22.15 or later, run the first of these commands, and open the address that it prints.

    stet run --watch    # serves the page
    stet test           # runs the tests
    stet prove          # proves the claims
    stet release        # writes the site to site/dist

## One batch, from soaking to sowing

This example begins on a first visit, and skips ahead in time. The clock keeps running while you read, so a countdown may be a little shorter and the degree-days a little higher. The test in site/src/readme.tests follows it.

1. Press **+1 h** in the bar at the bottom. The bar turns purple, because you're now working on a practice copy.
2. Tick the three chores and press **On to rinsing**. Tick the next three and press **On to soaking**.
3. Type 10 as the water temperature, and press **Start the soak**. The page shows "0.0 of 100 degree-days" and "About 10 days of soaking to go".
4. Set **Sowing day** to three days after the date under "Sprouted". The plan says "Ready 3 days before your sowing day."
5. Press **+1 day**. The seed has 10.0 degree-days, and the page says "Time for fresh water!" Press **I changed the water**. It says "Fresh water in 1 day", and the seed still has 10.0.
6. Type 25, press **Add reading**, and press **+1 day**. The seed has 35.0.
7. Suppose that you meant 15. Under **Readings**, press the pencil in the top row, type 15, and press **Save correction**. The seed has 25.0.
8. Press **To the target**. At 100.0, the grain says "I'm full. Drain me!" Tick **I've drained the tub**, and press **On to sprouting**. The page shows "1 day 12 h until you count".
9. Press **+1 day**, **+12 h** and **Count a sample**. Leave the sample at 100 grains, type 85 under **Sprouted grains**, and press **Check the count**. The page says "Time to sow!"
10. Press **I've sown it**. **Past batches** lists Batch 1, with 100.0 degree-days and 85% sprouted.
11. Press **Back to real time**, and then **Leave practice**. Your real Batch 1 hasn't been touched.

With real seed, leave the bar alone. Enter the temperature morning and evening, and use **Earlier…** for a reading that you forgot.

## What is proved, and what is only tested

A proof covers every input, and a test covers only those that it tries. These three promises are proved:

- **Correcting a reading is the same as typing it right.** You can get its temperature or its time wrong, make other entries, work on other batches or skip ahead, and then correct it. Every batch is then just what typing it right would have given. That holds for a shared reading too, from any of its batches. Within one batch, it's also proved of a mistyped correction.
- **Sprouting opens exactly when the warmth target is reached and draining is ticked off,** even after a correction or a late reading.
- **Changing the water never resets the soak,** real or practice. A batch that's under way always accepts the change, and only its list of water changes is altered.

Each rule below that's marked *(proved)* is proved too. Rely on the others as only tested.

The proofs are about the code in site/src/rules, and stop short of the page itself. All that the page draws and says is only tested, including its locks, its log and most reasons for a refusal. So are the change that each control or Undo makes, the batches that it's sent to, saving, time zones and the use of two tabs. The tests also play whole soaks, lists of batches and shared readings beside plain models.

The proofs trust the device's clock and the time that the page gives each entry, and they don't rule out a panic. The two rules that are marked *(proved of every control)* rest on Stet's experimental model of a page.

The proofs about corrections leave out a few things that could happen before you correct the slip. They don't cover changing or taking back that same entry, sowing or deleting a batch that has it, opening the example or leaving practice. Nor do they cover a wrong time that changes which other entries are refused, or a wrong clock that records the same spell out of the water twice.

## The rules

### Targets and entries

- The targets start at 100 degree-days, fresh water every 24 hours, 36 hours of sprouting and 80% sprouted. These and the page's tips are rules of thumb, so adjust them to your variety.
- The chores are a guide, and you can start the soak without ticking them.
- A batch that's under way records each entry that fits its soak, and leaves the rest of its record alone. It ignores an entry about a soak that hasn't started, a second start and a second tick for draining. A refusal changes nothing. *(proved)*
- Every refusal says why. A form that refuses a temperature or a count says what's allowed, and keeps what you typed and ticked.
- You can't correct or remove a reading, or a time out of the water, that has changed since you saw it. *(proved)*
- There's one Undo, which lasts ten seconds and acts on the batches that it names. The next removal or water change takes its place.

### Readings and warmth

- A reading is from 0 to 45 °C, with one decimal place at most, and can't be in the future. The first one's time is the start of the soak, so no other can be earlier.
- A batch has one reading to a minute, and you're asked before a new one replaces another.
- Each minute in the water adds warmth by the latest reading at that minute, counted from 0 °C. Waiting never loses warmth, and seed gains none while it's drained. *(proved)*
- When the timer is said to be running or stopped, it does just that until the next entry. Otherwise you're warned of a reading, a draining or a putting back that's dated in the future. *(proved)*
- The forecast trusts the latest reading for 12 hours, and then uses the average of the last two, so that a cold morning doesn't swing it by days. *(proved)*
- The expected end of the soak is the first minute at which the forecast water would reach the target, and it has arrived exactly when the target has been reached. Neither rounding nor the grain's swelling makes a short soak look finished. *(proved)*

### Fresh water

- The water timer calls exactly when seed in the tub has gone a whole interval without fresh water. Going into the tub, or back into it, counts as fresh water. A change that's dated in the future is ignored until its time comes. *(proved)*
- The call shows on the page, and the tab's title names each batch that needs water. It can't reach you while the page is closed.

### Draining

- Once the soak has started, the tick for draining always takes effect. At the target it opens sprouting at once, and short of the target no wait will. *(proved)*
- Seed that's drained early stays short until it goes back in, you mend the record or you lower the target. A correction or a higher target can close sprouting again, and ticks and counts are kept for when it reopens.
- The tick is one press, dated now. Unticking it later asks whether the seed really left the water.
- The tick's time is shown under it, with a pencil to correct it, and so is each earlier spell out of the water. You can correct either end of a spell, or remove it, even if a wrong clock dated it ahead. Readings, water changes and counts are kept, and everything is worked out afresh, including the water timer and which count applies.
- Correcting when the seed was drained or put back is the same as ticking on time, and the minutes that you have called dry add no warmth. *(proved)*
- Such a correction can't be in the future or before the soak's start, and a putting back has to be after its draining. It can't overlap another spell, including the present one, though one may begin at the minute that another ends. No other time is refused. *(proved)*
- Undo won't bring a spell back over one that you have entered or corrected since.
- You can add a forgotten reading while the seed is drained, and the tick keeps its time. The page doesn't call for readings then, but the latest one holds once the seed is back in.

### Counting and the sowing day

- A sample has 10 to 400 whole grains, and a whole number of them have sprouted, from 0 up to the sample.
- A sample says to sow exactly when it meets the goal, and never when nothing has sprouted. The advice goes by the count that you entered last, unless that's from before the draining. *(proved)*
- The sprouting date goes by the clock, and a count that falls short puts it at least 12 hours after that count. If the date comes with no new count, it's shown as unknown, and the plan asks for one.
- The plan is early, on the day or late according to when the seed is expected to have sprouted. Noon on the sowing day is the one deadline, and noon exactly is in time. But a count that meets your goal at any hour of that day is right on it too. *(proved)*
- Until sprouting is open and a count says to sow, the seed is never shown as already sprouted, or as in time for a day that has gone by. *(proved)*
- When the plan calls an unfinished soak late, it suggests a water temperature exactly when one of at most 35 °C would meet the deadline. Otherwise it says to sow later. A soak with no finish in sight, as in water that stays at 0 °C, gets no such figure. *(proved)*
- You're told to keep the water as warm exactly when your latest reading is at or above that figure. A reading that's dated in the future doesn't count yet. *(proved)*
- The sowing day is always one that you chose. A day from the calendar is taken at once, and a typed one when you leave the field or press Enter. An impossible or half-typed date keeps the day that you had, and the page says so. Emptying the field clears the day.

### Several batches

- A first visit has "Batch 1". **New batch** asks for a name, adds an empty batch and shows it. Its targets come from the batch on show, or else the last one sown, or else the starting ones.
- At most six batches are under way, in the order added. A name has 1 to 30 characters after trimming spaces, and no two under way may share one. Nothing else stops you from adding a batch, or renaming one that's under way. *(proved)*
- Names are compared ignoring case. A letter with its accents, or an emoji, is one character.
- The name stays at the top of every step, with buttons to rename the batch and to delete it. Deleting has no Undo.
- A batch is deleted only after a yes. *(proved of every control)*
- Apart from shared readings, a change affects only the batch that it was made for, and only deleting loses a batch. *(proved)*
- **I've sown it** is on the Sprout and Count steps. **Past batches** lists the last that you marked first, and lets you delete or reopen each.
- A batch can be sown exactly when its sprouting is open, with or without a count, and that frees its place and name. Reopening gives back the very batch that was sown, unless six are under way or its name is taken. *(proved)*
- A sown or deleted batch calls for no water and takes no entry or Undo, and an entry for it can't reach a new batch of the same name. *(proved)*
- A half-typed form or an open dialog never carries over to another batch.

### The round

The round, at the top of the page, lists the batches under way. Each shows every job that's due, longest due first, or else its next job. These are the jobs, in their order for ties:

| Job | When it falls due |
|-|-|
| Drain | At the expected end of the soak, while the seed is in the water |
| Fresh water | By the water timer |
| Reading | 12 hours after the latest reading, while the seed is in the water |
| Count | From when the plan asks for one until a count says to sow, while sprouting is open |
| Sow | From the count that says to, while sprouting is open |

- The round has a job as due exactly when it's due, and a batch has no job exactly when it's unstarted or drained short. The earliest job comes first, and one that isn't due stands alone. *(proved, but the times that decide the order are only tested)*
- A batch with no job says why. Choosing a batch opens its current step, and choosing a job goes to its control.
- The page opens on the batch with the earliest job. If several tie, or none has a job, it takes the first added of them. It chooses in the same way after you sow or delete the one on show.

### One reading for several tubs

- The form for adding a reading has **Also for**, if there's a batch to offer. It's there while the batch on show is drained too, but not when you start a soak or correct a reading.
- It offers just the other batches that are in the water, in the round's order. *(proved)*
- Its boxes start unticked, and clear with the rest of the form. A batch that's drained, sown or deleted loses its box and its tick, even if it later goes back in the water.
- **Add reading** gives the same temperature and time, now or earlier, to the batch on show and each ticked one. If any is ticked, a notice names them all in the round's order, and the form never offers to replace a reading. The same batch stays on show.
- A shared reading reaches all of its batches or none, and no other. It's accepted exactly when each is under way, had started its soak by that minute, and has no reading for that minute. Each is then as if you had typed it there, but for a mark that says which batches it's for. If all are under way, a refusal names the first in the round that can't take it, and says why. *(proved)*
- Batches share a reading if it was entered for them together, and each is under way and still has it with the same time, temperature and mark. A correction or a removal, made from any of them, reaches all of them or none, drained or not, and no other batch. It's accepted exactly when each would accept it alone, and a correction leaves the same batches sharing it. *(proved)*
- **Replace it** is such a correction. Its question and the dialog for correcting name the other batches. If a new time is refused, the form names the first batch in the round that can't take it.
- No two shared readings get the same mark. Readings that were typed separately stay separate, even if they're equal, and so do those that were saved before there were marks.
- A sown batch keeps what it had, so once it's reopened, its copy may no longer match. Making the copies equal again doesn't join them.
- The Undo of a removal is for the batches that lost the reading. It's refused if another reading has taken the minute in one of them, or if the batch where you pressed Remove has been sown or deleted.
- That Undo reaches all of its batches that are still under way, or none, and no other. *(proved)*

### Practice

- The bar at the bottom skips ahead on a copy of all the batches, on one clock. **To the target** goes by the batch on show. It adds no readings, so it may land earlier or later than the forecast. **Peek at an example soak** begins a practice run with only a batch that's half done.
- Skipping ahead, and any change to the copy or its list of batches, leaves the real batches as they were, and doesn't silence their calls for water. *(proved)*
- Nothing is saved during practice, or by going into it or out of it. *(proved of every control)*
- The bar is purple during practice, and a note beside the reading form says that entries won't be kept.
- A practice run belongs to the tab that began it, and ends when that's closed or reloaded, so the page always opens on your real batches in real time. It never undoes another tab's real entries, and its copy doesn't follow them.
- Leaving practice asks first if the copy differs from your real batches, and goes back to the real batch that was on show.

### Tabs and saving

- Each tab has its own batch on show. If another tab sows or deletes that, this one says so in place of its steps, or on leaving practice, and waits for you to choose another.
- An entry goes by the newest save, even one that this tab hasn't yet heard of. Another tab's entry for a batch withdraws an Undo for that batch.
- A save is checked as it's read. Its numbers must be in range and its logs valid, with no batch twice and at most six under way. One that fails is replaced, with all its batches, by one new batch, and you're warned.
- Older saves still open. One from when the page kept a single batch becomes "Batch 1".

## Limits that you may meet

- Names that only look alike are accepted, such as "Red rice" with one space and with two, or "ipsala" and "İpsala". So is a name that's just a zero-width space, which is drawn blank.
- A reading that's days old can carry the soak to its target. The page calls for a new one, but doesn't say that the total rests on the old one.
- You can move the first reading past a draining, which stays where it is, and that can leave 0.0 degree-days. To correct such a spell, bring both its ends inside the soak, or remove it.
- After a count that says to sow, the Sprout step still says "Time to count!", while the round says "Sow due".
- A second good count dates the sprouting afresh, so one after the sowing day makes the plan call the seed late.
- The Sprout and Count steps don't warn of a wrong clock. A count from before a misdated draining gets no advice, and a short count that's dated ahead puts off the next one.
- Sowing a reopened batch dates it afresh, with no warning, and the first date is lost.
- During practice, nothing tells you that your real seed is due to be drained, measured or counted.
- On a phone, the Undo notice can cover a dialog's buttons, so a tap on **Save targets** may press Undo.
- If a tab has missed the save in which another started the soak, **Start the soak** drops your temperature without a word.
- If the browser is killed just after your first soak starts, the soak comes back, but the page opens on Float.
- If the browser's storage is full, you're warned, but a notice may still say that a reading was added. It's gone after a reload.
- Very long logs are slow. Six batches of 600 readings take about 3 seconds to open, and about 2 to take a reading.
- Reload any tab that was open before an upgrade. The version that kept one batch can't read today's save, and one that corrects a batch at a time would save shared readings as separate ones.

## The code

In site/src, rules/ has the rules and their claims, with no vars or views. There batch.stet is one batch, shed.stet is the list of them, and sharing.stet is how they share a reading. rules/promises/ has a file for each subject's longer promises, which come ahead of their lemmas. state.stet saves the batches and reads the clock, views/ has the steps and their page tests, and art/ has the drawings. The page tests share helpers.tests and saves.tests. saved/, at the top, records the layout of the save (`stet doc SCHEMAS`).

The page uses Stet's look, tabs, dialogs, toasts, icons and data table. It leaves out widgets/relative_time, which follows the device's clock and so would be wrong after skipping ahead. The spells out of the water are a plain list, like the counts, as there are too few to sort or page. So is the round, which isn't tabs because each line holds several buttons. "Also for" is plain tick boxes, and not the combobox's MultiSelect, as there are at most five and all should be in view without typing. The graph is plain SVG, as this copy of Stet has no part for charts.
