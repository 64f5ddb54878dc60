# Reviews

## 2027-01-08, at a0fd43d

One bug, on the keypad. I found no fault in the arithmetic, or in correcting the climb.

I drove the served page in headless Chromium, moving its clock by hand, and loading the longer runs
through its storage. I tried:

- 220 generated runs (1,860 rows) against a model written from README.md, with gaps, slips, corrected
  climbs and north, and all units, bands, field elevations and ceilings. The rows' heights, winds and
  labels, which rows have a peak, and the speed of "Strongest" all agreed. A band's own "Rough" wasn't
  modeled.
- Correcting climb and north from two tabs, and going back. Typing on the keys and on a keyboard,
  double presses, reloads, odd and huge ceilings, and 4,800 practice flights (in the rules alone).
- Printing to PDF, on up to four pages. Killing the browser just after a correction, which survived.
  Full storage, which the page warns of.
- 720 bands (0.3 s a press) and 1,000 saved runs (0.1 s a save).

I didn't try a real phone, another browser, the sound, a hidden page or opening offline.

### Bug: Finish, Resume or a reload moves the keypad off a moment that you picked

**Input.** Start a real run with the default setup (30 s, 121 m/min). Save 90/45 at 0:30 and 95/40 at
1:00, and wait for the 1:30 call. Pick "1:00 seen" to correct it, and press 9, 5, Next. Press Finish,
and open Keypad.

**Right answer.** The keypad is still on 1:00, with 95° typed. README.md says "The keypad stays on a
sighting until you save it, press Missed or pick another moment", and that it stays through a finish.

**What it did.** The keypad is blank and on 1:30, and says "Read the angles for 1:30". The 95° comes
back only if you pick 1:00 again. If you don't notice the new time and type the correction again
(95, Next, 43, Save), it's filed under 1:30, with no question and no Undo. 1:00 keeps its slip, and
there's a new, unlabeled layer, 397–595 ft, 275° at 3 kt, from angles that weren't read at 1:30.

It's the same with a reload in place of Finish, and if you pick the moment on a finished run and then
press Resume. A later moment is dropped too: with 1:00 untyped, pick 1:30, type 101/40 and press
Finish, and the keypad is blank and on 1:00.

### For the owner to decide

These follow README.md as it's written, but could hurt. The worst is first.

1. **A band can hide a rough jet, with no label at all.** At 30 s and 120 m/min, with bearing 90.0
   throughout, type the elevations 26.6, 21.8, 18.4, 15.9, 14.7, 14.0, 13.6, 13.2, 13.0, 12.8, 12.7,
   12.2, 11.5, 11.2 and 11.2. "Each layer" has "Strongest" 33 kt at 2,362–2,559 ft, "Rough". In 500 or
   1,000 ft bands it's 25 kt, and the copied text has neither the 33 kt nor the word "Rough". Misreading
   by 0.1° explains at most 4 kt of those 8. Strong winds are what make a balloon far and low, so a
   real jet will often be rough. Should such a layer be a peak that's labeled "Rough"?
2. **Angles go under a lost moment, unasked, after a pick or a stray digit.** Save 90/45 at 0:30. Pick
   "0:30 seen", and go back by "1:00 next". Lose the balloon at 1:00, and type 101/40 at 1:30. It's
   filed under 1:00, as 289° at 6 kt for 198–397 ft, with no label. The truth is 285° at 5 kt for
   198–595 ft, "Averaged". A digit that's left typed at 1:00 does the same. Should Save ask there too?
3. **A jump of the device's clock moves the calls, with no warning.** Putting it back 20 s just after
   0:30 took the count to 1:00 from 28 s to 47 s, so that layer's 50 s of drift would be taken for
   30. Putting it back past the release shows "Hold it up. Let go at zero." in mid-flight.
4. **A double press on "Field elevation" or "Ceiling" can type a digit.** At 375×553 and 375×667 the
   second press lands on the dialog's 7, 8 or 9. Typing 500 and Set then gave a field of 7,500 ft. The
   figure does show. Should these keys wait 0.6 s, as the setup's buttons do?
5. **Any correction of the climb, even by 1 m/min, can turn "Unusual, but checked" into "In doubt".**
   Keep 90.0/10.0 at 0:30 at 120 m/min, and correct to 119. It's still 22 kt, but pilots now read "In
   doubt", and the question is only under Keypad. Keep it there and go back to 120, and it's "In doubt"
   again. Should a kept sighting stay checked, since its angles haven't changed?
6. **One unreadable run hides them all, and the warning doesn't last.** With one saved elevation
   edited to 95°, no run is listed. Once a new run is started the notice is gone, though the old text
   is still in storage. I found no way to cause this from the page.

Two other limits in README.md are as it says. Presses in two tabs at the same instant lose one of the
two. A "197–197 ft" row, which the owner has accepted, can also be "Strongest" and set "Largest shear".

## 2027-01-08, second review, at 2eac0ac

One small bug, in printing. I found no wrong wind from angles that were filed where they belong.

I looked where the review above didn't, driving the release build in headless Chromium, mostly by
touch. I didn't retry its findings, and the code hasn't changed since. Apart from what's listed
below, these all held:

- **Sound.** With the page in front, each note was started within 0.01 s of its moment. None was
  made up after the page had been frozen. The screen's wake lock was taken and let go.
- **Offline,** after one visit and a restart of the browser, with the server gone, hung or failing,
  and from a subfolder. A tab of the version before "Correct climb" didn't undo a new tab's correction.
- **200 generated runs** (3,464 rows) against my own model, for a band's "Rough", "Steering",
  "Largest shear", and each spoke and leg of both maps, measured against its rings.
- **Presses.** Double taps on Finish, Resume, Undo and Delete. Deleting three runs and getting them
  back. 4,200 random presses with reloads, a whole practice flight, and a French keyboard's digits.
- **Also** 16 screen sizes, three locales and time zones, blocked storage, heights in other scripts'
  digits, and a printed field sheet of 90 lines.

I didn't try a real phone, another browser or a screen reader, and I couldn't listen to the tones.

### Bug: printing with "Correct north" open loses the briefing and the practice warning

**Input.** Try a practice flight. Press Skip the wait, Type it for me, Save and Finish. Open
**Correct north**, and print from the browser, as Ctrl+P does.

**Right answer.** The page says "Practice winds, not for flight", since README.md says that whatever
you print from a practice flight does. With "Correct climb" open, a run prints its briefing.

**What it did.** It printed only the dialog, with the made-up "The lowest wind is now 021° at 3 kt."
and no word of practice. A real run also prints that dialog in place of its briefing.

### For the owner to decide

None of these is plainly ruled out, but each could hurt. The worst is first. Runs are at 30 s and
121 m/min unless it says otherwise.

1. **One answer to "When did you read…?" also covers a call that it never named.** Save 90/45 and
   95/43. Read 101/40 at 1:30, and lose the balloon at 2:00. Begin typing at 2:20, and save after the
   2:30 call. It offers 1:30 or 2:00, so answer 1:30. Now type 2:30's 113/34. The prompt says "Still on
   2:00", but Save doesn't ask, and files it there as 310° at 10 kt for 595–794 ft, with no label. The
   truth is 304° at 8 kt for 595–992 ft, "Averaged". Should Save ask again about such a call?
2. **At 60 s, a hidden page's tones stop altogether.** README.md says only that they may be delayed.
   With another tab in front from just after the release, 1:00 sounded, and nothing did from 2:00 to
   6:00. It was the same on a second try. At 30 s all twelve calls were on time. No screen says to
   keep the page in front. Should the setup say so?
3. **A double press on Next saves half of a correction.** Save 90/45, and 59/34 for 1:00. After the
   1:30 call, pick 1:00, type 95, press Next twice in 0.2 s, and type 43. 1:00 is saved as 95/34, with
   an Undo, and the 43 becomes the bearing at 1:30. Likewise, when two calls are waiting, a double
   press on Missed marks both. Should those keys wait 0.6 s, as the setup's buttons do?
4. **In bands, "Strongest" can be slower than "Lowest layer", right beside it.** At 120 m/min, with
   bearing 90.0, type the elevations 18.2, 21.6, 23.1, 23.8 and 24.4. In 1,000 ft bands, "Lowest layer"
   is 12 kt and "Strongest" is 9 kt. That's within README.md's 2 m/s, but it understates the wind that
   pilots land in. Should "Strongest" count the lowest layer too?
5. **The warning of full storage covers the 0 and the point, so it has to be dismissed.** I saw that
   at 375 px wide and 553 to 760 high. After that, the next sighting was shown as "seen" with no
   warning, and a reload lost both that hadn't been stored. Should a warning stay, clear of the keys?
6. **Some sheets don't say which run they're from.** The field sheet's printout and the CSV have no
   date or time of release. Ten layers put the briefing's maps on a second page, which has no date
   and, for a practice flight, no warning. Should each carry the briefing's heading?
7. **Turning the tones off lasts into the next run,** until a reload. The setup still says "Let go on
   the first long note", and none comes. Only the speaker button shows it, once the count has begun.
8. **On a finished run, the Keypad tab needs scrolling on taller phones.** At 375×553 it fits. At 600
   to 760 px high, 35 to 55 px of the bottom row is off the screen, so at 375×629 there's no 0 in view.
