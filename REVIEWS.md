# Reviews

## 2027-01-08, at a0fd43d

One bug, on the keypad. I found no fault in the arithmetic, or in correcting the climb.

I drove the served page in headless Chromium, moving its clock by hand, and loading the longer runs
through its storage. I tried:

- 220 generated runs (1,860 rows) against a model written from README.md, with gaps, slips, corrected
  climbs and north, and all units, bands, field elevations and ceilings. The rows' heights, winds and
  labels, which rows have a peak, and the speed of "Strongest" all agreed. A band's own "Rough" wasn't
  modeled.
- Correcting climb and north from two tabs, and going back. Typing on the keys and on a keyboard,
  double presses, reloads, odd and huge ceilings, and 4,800 practice flights (in the rules alone).
- Printing to PDF, on up to four pages. Killing the browser just after a correction, which survived.
  Full storage, which the page warns of.
- 720 bands (0.3 s a press) and 1,000 saved runs (0.1 s a save).

I didn't try a real phone, another browser, the sound, a hidden page or opening offline.

### Bug: Finish, Resume or a reload moves the keypad off a moment that you picked

**Input.** Start a real run with the default setup (30 s, 121 m/min). Save 90/45 at 0:30 and 95/40 at
1:00, and wait for the 1:30 call. Pick "1:00 seen" to correct it, and press 9, 5, Next. Press Finish,
and open Keypad.

**Right answer.** The keypad is still on 1:00, with 95° typed. README.md says "The keypad stays on a
sighting until you save it, press Missed or pick another moment", and that it stays through a finish.

**What it did.** The keypad is blank and on 1:30, and says "Read the angles for 1:30". The 95° comes
back only if you pick 1:00 again. If you don't notice the new time and type the correction again
(95, Next, 43, Save), it's filed under 1:30, with no question and no Undo. 1:00 keeps its slip, and
there's a new, unlabeled layer, 397–595 ft, 275° at 3 kt, from angles that weren't read at 1:30.

It's the same with a reload in place of Finish, and if you pick the moment on a finished run and then
press Resume. A later moment is dropped too: with 1:00 untyped, pick 1:30, type 101/40 and press
Finish, and the keypad is blank and on 1:00.

### For the owner to decide

These follow README.md as it's written, but could hurt. The worst is first.

1. **A band can hide a rough jet, with no label at all.** At 30 s and 120 m/min, with bearing 90.0
   throughout, type the elevations 26.6, 21.8, 18.4, 15.9, 14.7, 14.0, 13.6, 13.2, 13.0, 12.8, 12.7,
   12.2, 11.5, 11.2 and 11.2. "Each layer" has "Strongest" 33 kt at 2,362–2,559 ft, "Rough". In 500 or
   1,000 ft bands it's 25 kt, and the copied text has neither the 33 kt nor the word "Rough". Misreading
   by 0.1° explains at most 4 kt of those 8. Strong winds are what make a balloon far and low, so a
   real jet will often be rough. Should such a layer be a peak that's labeled "Rough"?
2. **Angles go under a lost moment, unasked, after a pick or a stray digit.** Save 90/45 at 0:30. Pick
   "0:30 seen", and go back by "1:00 next". Lose the balloon at 1:00, and type 101/40 at 1:30. It's
   filed under 1:00, as 289° at 6 kt for 198–397 ft, with no label. The truth is 285° at 5 kt for
   198–595 ft, "Averaged". A digit that's left typed at 1:00 does the same. Should Save ask there too?
3. **A jump of the device's clock moves the calls, with no warning.** Putting it back 20 s just after
   0:30 took the count to 1:00 from 28 s to 47 s, so that layer's 50 s of drift would be taken for
   30. Putting it back past the release shows "Hold it up. Let go at zero." in mid-flight.
4. **A double press on "Field elevation" or "Ceiling" can type a digit.** At 375×553 and 375×667 the
   second press lands on the dialog's 7, 8 or 9. Typing 500 and Set then gave a field of 7,500 ft. The
   figure does show. Should these keys wait 0.6 s, as the setup's buttons do?
5. **Any correction of the climb, even by 1 m/min, can turn "Unusual, but checked" into "In doubt".**
   Keep 90.0/10.0 at 0:30 at 120 m/min, and correct to 119. It's still 22 kt, but pilots now read "In
   doubt", and the question is only under Keypad. Keep it there and go back to 120, and it's "In doubt"
   again. Should a kept sighting stay checked, since its angles haven't changed?
6. **One unreadable run hides them all, and the warning doesn't last.** With one saved elevation
   edited to 95°, no run is listed. Once a new run is started the notice is gone, though the old text
   is still in storage. I found no way to cause this from the page.

Two other limits in README.md are as it says. Presses in two tabs at the same instant lose one of the
two. A "197–197 ft" row, which the owner has accepted, can also be "Strongest" and set "Largest shear".
