# Reviews

Each is of the page as it was then. The bug below has since been fixed, and so have questions 2, 12
and 13, and 1 apart from the driver's name. README.md gives the rules as they are today.

## January 9, 2027, of 78d7e05

One bug was found. Weeks are in 2027, with the usual limits. "Monday's log" is the week of February
22 with rest 00:00–06:00, driving 06:00–12:00, rest 12:00–13:00 and driving 13:00–19:00.

### What was tried

All of it was on the built page, in Chromium.

- 400 generated weeks, whole and so far, with odd limits, time carried in and inspections. The
  overruns, the time to resume and the inspection's advice all matched a separately written model.
- Two tabs, double clicks, shortcuts over an open form, drawing into the signed part, undo, a
  phone's width and the print layout.
- Files that were cut short, empty, of another kind or opened twice. Damaged saves, full storage,
  and notes and remarks that look like the saved text.
- First days in 2000 and 2999, and changes of daylight saving in four zones.
- 400 signed logs, and a week of 2,016 periods and 300 receipts. Nothing took much over a second.

### Bug: editing an entry that another tab has changed doubles it, and undoes the correction

**Input.** Open Monday's log in two tabs, under Entries.
1. In tab A, edit "Driving, Mon 13:00 – 19:00", and leave the form open.
2. In tab B, edit the same period to end at 18:00, and save. There's now no overrun, and driving may
   resume Tue 04:00.
3. In tab A, type the note "To Gary", and save.

**The right answer** is one period, 13:00–18:00 with the note, or else a refusal that says why. An
edit shouldn't add an entry, and a note shouldn't change the hours. README.md says that a tab which
has missed another's change refuses an edit, and that a form saves only what was changed in it.

**What it did.** It saved with no message, and the log had both "Mon 13:00 – 18:00 Driving" and "Mon
13:00 – 19:00 Driving: To Gary". There was nothing to settle. It signed through Mon 19:00, with
"Daily driving clock, 1h over" for the hour that had been taken off, and a time to resume of 05:00.

These went wrong too, each with no message:
- If B adds the note and A then saves the end of 18:00, both periods stay, and so does the overrun.
- If B adds the note and A then presses Remove, the form closes and the period stays.
- With a toll at Mon 12:30, A starts to explain it, B corrects its stamp to 11:30, and A saves. The
  sheet lists two tolls, one that agrees and one that doesn't.

### For the owner to decide

Each of these was seen. They follow from README.md or look deliberate, but could hurt a user. The
first five can leave an overrun off a signed sheet, with no warning.

1. **Should a week before that's only signed in part be compared?** Ann's February 15 ends with
   driving Sun 16:00–23:30, and is signed that far. She starts February 22 from the menu, drives
   00:00–07:00 and rests an hour. That's 14h 30m of driving with no daily rest. The signed sheet
   says "No clock went over its limit", and that she may drive 4h more. Nor is there a warning after
   a whole week, if it names "Ann" and this one "Ann Lee".
2. **Should a later signature be able to remove the warning about clocks?** A log is signed so far
   with "These clocks don't follow on". Its file is opened on another device, which lacks the week
   before. An hour is added and signed. The warning is gone, and no reopening is counted.
3. **Should that warning pass on to the next week?** Ann drives 08:00–15:00 every day from February
   15, and starts February 22 from the menu, so its sheet has the warning. She goes on to March 1,
   which carries in 49h where 98h is true. Monday's 7h overrun isn't shown, and nor is any warning.
4. **Should the week after daylight saving starts have a notice too?** In Chicago, March 8's log
   ends with 11h of driving and rest from Sun 21:00, in the old time, as told. She goes on to March
   15, and enters rest until 07:00 by the new time. That's 9h of real rest. The page resets the
   daily clock, and gives her 8h to drive.
5. **Should damage to a field's name raise the alert?** One changed letter in the saved text's
   "carried" opens a log that's still stamped "Signed", without its 50h carried in or its six
   overruns. In "periods" it opens a draft with none, and in "signature" or "parts" an unsigned
   draft. README.md's example of unnoticed damage, a changed digit, suggests much less.
6. **Should unsigned entries change a signed receipt's line?** Take Monday's log as far as 13:00,
   with an explained toll at 12:58, and sign. The sheet says "Disagrees: the log has rest." Add
   driving from 13:00, and it says "Agrees with the log.", unmarked, under the same signature.
7. **Should two of a driver's logs be able to contradict each other?** February 15 is signed with
   driving on Sunday the 21st. On the 25th, a new week starts by default on the 18th. It can be
   signed as all rest, with no notice of the overlap.
8. **Should limits that were set on the example be kept?** On a first visit, set the daily limit to
   9h and the inspection to 15m, and press "Start my own week". It has 11h and none, and doesn't say
   so.
9. **Should "Signed ahead of time." allow for daylight saving?** In Chicago on November 7, a driver
   parks at 18:00, enters 19:00 in the old time as told, and signs at 18:10. The sheet has that
   line.
10. **Should a form say when it replaces another tab's remarks?** If both tabs type remarks, the
    second save replaces the first with no message.

## January 9, 2027, of e4bb791

No new bug was found. The code is as it was for the review above, so that one's bug is still open.

### What was tried

All of it was on the built page, in Chromium, and was chosen to go where the first review didn't.

- 2,700 random steps, switching between two tabs: entering, drawing, settling, undoing, signing,
  reopening, opening files, deleting and going on. Nothing crashed, and no signed minute or other
  log changed. After every sixth step, the page read the same as a fresh load of its saved text.
- An emulated touch screen, with swipes, pinches and double taps. A held Enter key, dates typed a
  key at a time, and shortcuts over the menu and the questions.
- Real PDFs: from dark mode, with a toast showing, and the first four pages of a long one.
- Blocked storage, a frozen tab, the Back button, six languages, and a menu of 60 weeks on a phone.
- Odd times, invisible explanations, and emoji and accents at the end of signed remarks. Files with
  a byte order mark, other encodings, reordered fields, deep nesting or a far-off signature.

### For the owner to decide

Each of these was seen. They follow from README.md or look deliberate, but could hurt a user. They
go on from the ten above, and the first five can hide an overrun or lead to one.

11. **Should a clock's reset get the notice about daylight saving?** In Chicago, the week of Sunday,
    March 7 has rest until Sat 12:00 and driving until 20:00. The Week tab says "Daily driving: 3h
    left, resets Sun, Mar 14 at 06:00", with no notice. An hour is skipped that night, so at 06:00
    she has rested 9h. If she then drives 8h, the next week shows a 5h overrun. Nor is there a
    notice for a week whose first midnight is skipped, as March 14's is in Havana.
12. **Should a finger draw while the page is zoomed in?** On a phone, pinch to zoom in on Monday's
    log, and swipe sideways in the top lane to move the view. The view stays, and the swipe replaces
    driving 14:00–16:00 with rest. The overrun goes, with no message and nothing to settle.
13. **Should an explanation settle a disagreement that comes after it?** To sign Monday's log so
    far, explain a toll at Tue 03:00 with "Tuesday is not entered yet". Then add rest until Tue
    05:00 and driving until 13:00. The toll shows driving within that 10h rest, but there's nothing
    to settle. It signs with the daily clock reset, and the toll's line is "Disagrees: the log has
    rest. The driver says: Tuesday is not entered yet".
14. **Should an old copy of last week outrank its correction?** Sign February 15 as all rest, and go
    on. Open its file in the same browser, reopen that, and correct Sun 16:00–24:00 to driving,
    without signing yet. February 22, with driving Mon 00:00–07:00, has no notice, and signs with
    "No clock went over its limit" after 15h at the wheel.
15. **Should the times that are carried in have to fit together?** With 7h on the break clock and
    the other two left at 0h, rest 30m and drive 8h. That's 15h with no daily rest. It signs with no
    overrun, and gives her 3h more after a break.
16. **Should the sheet say how far over a clock went?** To Monday's log add rest until 19:30,
    driving until 22:00, other work until 22:15 and driving until 22:30. The sheet's three lines say
    "1h over", "2h 30m over" and "15m over". Only the Clocks tab gives the whole 3h 45m.
17. **Should unsigned entries take the time to resume off a signed sheet?** Sign Monday's log, and
    add driving Tue 06:00–07:00. The sheet is still stamped "Signed through Mon 19:00", but has no
    time to resume, and lists a second overrun that isn't marked "Not signed yet".
18. **Should the sheet warn when last week ended with every clock at zero?** Move Monday's log to
    February 15, fill it with rest and sign. Start February 22 from the menu. It signs with "The
    overruns may be incomplete", though only the rest carried in differs, which changes none.
19. **Should the Weeks menu name the driver?** An office that opens Ann's and Bo's files gets two
    lines of "Feb 22 – Feb 28, 2027 (signed)". The question before deleting one names neither.
