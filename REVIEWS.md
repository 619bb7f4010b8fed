# Reviews

## 2027-01-08, of 347d60c

I found one small bug, and no wrong timer, lost entry or panic in ordinary use. Times below are in 2027, with the starting targets.

### What I tried

All of it was on the built page in Chromium, with mouse, touch and keys, at laptop and phone sizes.

- 150 random soaks in six time zones, with dry spells, late readings and counts, beside a minute-by-minute model of my own. The degree-days, the round, the lock on sprouting and the plan's advice all agreed.
- Correcting a first reading twice, after draining. The page and the save were the same as when it was typed right.
- Double clicks and double taps on 19 controls and on the round's jobs, and holding Enter on a job. None made a stray entry.
- Temperatures at the limits and in four languages, odd names and targets, half-typed and impossible dates, the years 1000 and 9999, and both changes of the clocks.
- Shared readings, the ticket's phone case with five long names, and sorting, paging, removing and undoing in the log.
- Two tabs, going back to a page after another tab had saved, a killed browser, full storage, and a save that was cut short and then put back. The last two each give a warning.
- Six batches of 600 readings each. The page opened in 3 seconds, and took a reading in under 2.

### Bugs

1. **Leaving practice moves her to another tub without a word, if another tab has sown or deleted hers.**
   - Input: Start Main and Sticky at 10 °C. With Sticky on show, press "+1 h". In a second tab, delete Sticky. In the first, press "Back to real time", and then "Leave practice".
   - Right answer: The first tab says that Sticky was deleted in another tab, and waits for her to choose a batch. README.md says that leaving practice "goes back to the real batch that was on show", and that if another tab sows or deletes the batch on show, "this one says so in place of its steps, and waits for her to choose another".
   - What it did: The dialog said "Your real batches are just as you left them". The page then showed Main's Soak step, ready for entries, with no notice. Only the name shows that it's another tub. The same happens if Sticky is drained at its target and the second tab sows it.

### For the owner to decide

Each of these happened, but follows README.md or could fairly be wanted.

1. **Should correcting a shared reading offer to correct its copies?** Start Main at 10 °C and Sticky at 14 °C on Mar 1 at 9:00 AM. At 9:00 PM, share 21 °C in mistake for 12. A day later, correct it in Main. Main has the right 17.0, but Sticky keeps 28.0 where 19.0 is right, so it will be drained too soon. Nothing in the dialog or the log says that the reading was shared.
2. **Should a reading that's days old be enough to end the soak?** Start at 35 °C, and enter nothing for three days. The page says "Warmth target reached!" and "Drain me!". It also calls for a reading, but doesn't say that the total rests on that one.
3. **Should names that look the same be refused?** "Red rice" with two spaces is accepted beside "Red rice". The round and "Also for" draw them alike, so she could tick the wrong tub. "ipsala" is accepted beside "İpsala", which differs only by case in Turkish. So is a name of just a zero-width space, which is drawn blank.
4. **Should moving the start past the draining be refused?** Start on Mar 1, drain on Mar 2, and correct the first reading to Mar 3. It's accepted, and the batch has 0.0 degree-days and a draining from before its start. Moving the draining before the start is refused.
5. **Should a second start be refused aloud?** If a tab has missed the save in which another started the soak, "Start the soak" drops the temperature that she typed, and says nothing. I only saw this by changing the save behind the tab's back.

These three are harmless, but may puzzle her:

- After a count that says to sow, the Sprout step still says "Time to count!", while the round says "Sow due".
- If the browser is killed just after her first soak is started, the soak comes back, but the page opens on Float.
- With storage full, "Added 12.0 °C to Main and Sticky" shows beside the warning that nothing could be saved. The reading is gone after a reload.
