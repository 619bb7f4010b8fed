# Reviews

The bugs below are fixed. The owner has since had shared readings corrected together and the advice on warm water reworded, and has settled the other questions as the page behaves.

## 2027-01-08, of 347d60c

I found one small bug, and no wrong timer, lost entry or panic in ordinary use. Times below are in 2027, with the starting targets.

### What I tried

All of it was on the built page in Chromium, with mouse, touch and keys, at laptop and phone sizes.

- 150 random soaks in six time zones, with dry spells, late readings and counts, beside a minute-by-minute model of my own. The degree-days, the round, the lock on sprouting and the plan's advice all agreed.
- Correcting a first reading twice, after draining. The page and the save were the same as when it was typed right.
- Double clicks and double taps on 19 controls and on the round's jobs, and holding Enter on a job. None made a stray entry.
- Temperatures at the limits and in four languages, odd names and targets, half-typed and impossible dates, the years 1000 and 9999, and both changes of the clocks.
- Shared readings, the ticket's phone case with five long names, and sorting, paging, removing and undoing in the log.
- Two tabs, going back to a page after another tab had saved, a killed browser, full storage, and a save that was cut short and then put back. The last two each give a warning.
- Six batches of 600 readings each. The page opened in 3 seconds, and took a reading in under 2.

### Bugs

1. **Leaving practice moves her to another tub without a word, if another tab has sown or deleted hers.**
   - Input: Start Main and Sticky at 10 °C. With Sticky on show, press "+1 h". In a second tab, delete Sticky. In the first, press "Back to real time", and then "Leave practice".
   - Right answer: The first tab says that Sticky was deleted in another tab, and waits for her to choose a batch. README.md says that leaving practice "goes back to the real batch that was on show", and that if another tab sows or deletes the batch on show, "this one says so in place of its steps, and waits for her to choose another".
   - What it did: The dialog said "Your real batches are just as you left them". The page then showed Main's Soak step, ready for entries, with no notice. Only the name shows that it's another tub. The same happens if Sticky is drained at its target and the second tab sows it.

### For the owner to decide

Each of these happened, but follows README.md or could fairly be wanted.

1. **Should correcting a shared reading offer to correct its copies?** Start Main at 10 °C and Sticky at 14 °C on Mar 1 at 9:00 AM. At 9:00 PM, share 21 °C in mistake for 12. A day later, correct it in Main. Main has the right 17.0, but Sticky keeps 28.0 where 19.0 is right, so it will be drained too soon. Nothing in the dialog or the log says that the reading was shared.
2. **Should a reading that's days old be enough to end the soak?** Start at 35 °C, and enter nothing for three days. The page says "Warmth target reached!" and "Drain me!". It also calls for a reading, but doesn't say that the total rests on that one.
3. **Should names that look the same be refused?** "Red rice" with two spaces is accepted beside "Red rice". The round and "Also for" draw them alike, so she could tick the wrong tub. "ipsala" is accepted beside "İpsala", which differs only by case in Turkish. So is a name of just a zero-width space, which is drawn blank.
4. **Should moving the start past the draining be refused?** Start on Mar 1, drain on Mar 2, and correct the first reading to Mar 3. It's accepted, and the batch has 0.0 degree-days and a draining from before its start. Moving the draining before the start is refused.
5. **Should a second start be refused aloud?** If a tab has missed the save in which another started the soak, "Start the soak" drops the temperature that she typed, and says nothing. I only saw this by changing the save behind the tab's back.

These three are harmless, but may puzzle her:

- After a count that says to sow, the Sprout step still says "Time to count!", while the round says "Sow due".
- If the browser is killed just after her first soak is started, the soak comes back, but the page opens on Float.
- With storage full, "Added 12.0 °C to Main and Sticky" shows beside the warning that nothing could be saved. The reading is gone after a reload.

## 2027-01-08, of 6dcf949

A second look, at what the review above didn't try. I found two small bugs, and no wrong timer, lost reading or panic. The code hasn't changed since that review, so its bug and questions stand. Each soak below starts on Mar 1, 2027 at 9:00 AM, with the starting targets.

### What I tried

All of it was on the built page in Chromium.

- Saves that were made by three earlier builds, one with a practice run in it. Each real batch came through whole. A tab of the one-batch version, left open beside this one, said that it couldn't save, and didn't replace the batches as README.md warns that it would.
- About 4,900 random presses and entries in two tabs, with the clock jumping both ways. Nothing panicked or was saved during practice, and no dialog was left open out of sight.
- Typing over the sowing day key by key, counts at their limits, a second count, and a double click on removing one.
- Next spring: reopening a sown batch, deleting a past one that shares its name with one under way, and 300 past batches, which opened in under a second.
- Reloading or going back during practice, a frozen tab that's woken, targets changed in two tabs at once, and Undo while a dialog is open.
- Changing the time zone while the page is open, a sowing day that has no midnight (Cairo, Apr 30), and temperatures typed in nine locales, seven with digits of their own.
- Names with markup, control characters or half an emoji, a device in dark mode, and screens of 320 by 568 and 667 by 320.

### Bugs

1. **An impossible sowing day replaces hers with a day that she never chose.**
   - Input: With the sowing day at Apr 20, type 04 and 31 over its month and day, and click elsewhere.
   - Right answer: There's no Apr 31, so the sowing day stays Apr 20, or at least doesn't become some other day.
   - What it did: A notice said that the date was invalid, as if nothing had been taken. But Apr 3 was saved, the plan judged the seed against it, and it was still Apr 3 after a reload. Feb 31 gives Feb 3 in the same way.
2. **A sample or a temperature that's out of range is refused with no reason.**
   - Input: On the Count step, enter 500 grains with 450 sprouted. Or add a reading of 54 or 12.25.
   - Right answer: It says what's allowed, as the Targets dialog does. Neither the page nor README.md says anywhere that a sample has 10 to 400 grains, so she can only guess.
   - What it did: It said only "This isn't valid." The messages that were written for these limits, "Count from 10 to 400 grains." and "Enter a temperature from 0 to 45 °C.", didn't appear.

### For the owner to decide

Each of these happened, but follows README.md or could fairly be wanted.

1. **Should a past batch be readable without losing its sowing date?** Reopening is how she sees last spring's readings. Sow on Mar 13, 2027, reopen on Mar 1, 2028, and press "I've sown it" to put it back. It's now listed as sown on Mar 1, 2028. Nothing warns her, and the date can't be corrected.
2. **Should the plan suggest water that's cooler than hers?** Start at 6 °C, to sow on Mar 10. At 9:00 PM the plan says "Water at 13.7 °C would catch up." Warm the tub, and enter 20 °C. It still calls the seed late, and gives the same advice, since it averages the last two readings. She may warm the tub further, though it's already warm enough.
3. **Should a second good count make the seed late?** Start at 10 °C, to sow on Mar 13, and drain on Mar 11 at 10:00 AM. Count 85% on Mar 12 at 10:00 PM, and it's "Ready 1 day before your sowing day". Count 95% on Mar 14, and it's "Ready 1 day after your sowing day. Plan to sow later.", while the round says "Sow due".
4. **Should the Sprout and Count steps warn of a wrong clock?** Start at 10 °C, and drain on Mar 12 at 10:00 AM with the clock 12 hours fast. Put the clock right, and count 90%. The count is listed, but gets no advice to sow or wait, then or a day later, and neither step says why. A short count that's dated a year ahead gives "366 days 12 h until you count", also with no warning.
5. **Should real seed call to be drained during practice?** Only its call for fresh water gets through. In a practice run that was left open, the real tub was three hours past its target, and neither the page nor its title said so.
6. **Should Undo lie over a dialog's buttons on a phone?** At 390 by 800, change the water, and open Targets within ten seconds. The notice's Undo covers part of "Save targets", and a tap there takes back the water change.
