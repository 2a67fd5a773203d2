# Reviews

## 2027-01-09, at commit 1d2effd

I read all the code but the sign-in screens and the mail, and ran the built server with Chromium at desktop and phone widths. I tried strangers and members on directors' calls, 16 taps at once, a kill with a history open, stale corrections and sign-offs, queries, forms left open while times came in, 200 taps and a reload with no signal, wrong and slow phone clocks, the night the clocks go back, odd names and addresses, and the three earlier releases' data. In a race of 1,000 teams and 36 legs, every place and total matched my own sums, and no reply took over 0.1 s.

Only the first two bugs can change a result, and both are rare.

### Bugs, worst first

**1. A second marshal's tap is lost without a word if it's in the same second as the first's.**
- Input: Mo and Bo marshal Ford, and Bo has no signal. A runner comes in, and both tap the team at 13:17:54. Mo's tap is saved. Mo then takes it away (Change, clear the time, Save), as they might on hearing that Bo has it. Bo's signal comes back.
- Right: Bo's tap is saved, since nothing is on record, or else it's refused and stays on Bo's screen. NOTES.md says "A tap that hasn't been saved stays on the phone", and "A tap is known by its account and its second". With Bo's tap one second later, it is saved.
- Seen: the server replies that it succeeded, and saves nothing. Bo's phone drops the tap and shows no notice. The team has no time at Ford, and the log has no line by Bo.
- In the other order, Bo's tap arrives while Mo's is on record. It's accepted, where NOTES.md says that it's "refused, and stays on their screen". If Mo then discards theirs, the team is again left with no time.

**2. A cutoff that's typed in the repeated hour is saved an hour early.**
- Input: the director's device is in Europe/London, and the race starts at 23:00 on 2026-10-24. Mill's cutoff is 02:00 on the 25th, just after the clocks go back. Under Edit Mill, they change it to 01:45.
- Right: 01:45 GMT, which is 15 minutes earlier. NOTES.md says that in that hour "a typed time is taken as the reading nearer to the one that its form began from".
- Seen: it's saved as 01:45 BST (00:45 UTC), which is 75 minutes earlier, and reads just "Cutoff Sun 1:45 AM". Likewise, changing 01:45 GMT to 01:50 moves it 55 minutes earlier. The cutoff decides when runners may be sent off, and who has missed it.

**3. A marshal is told that a tap wasn't saved, when it was.**
- Input: open a desk, lose the signal, and tap a team. Reload 3 seconds later, agreeing to leave the page. Then get the signal back.
- Right: once the tap is saved, nothing says otherwise. README.md offers this very use of the desk.
- Seen: the tap is saved with the right time, but the page then says "Your last change wasn't saved before you left." That was still there 35 seconds later, and doesn't say which tap it means. With 40 seconds between the tap and the reload, it didn't appear.

**4. A history doesn't fit a phone if the team's name has a long word.**
- Input: a team named `#WeThoughtTheySaidRumNotRun` has a mended time. Open its history on a screen that's 360 or 390 pixels wide.
- Right: the ticket says "It must fit a phone", and a name may have 60 characters.
- Seen: the page is 449 pixels wide, and the history runs off its right edge. At 360, half of the Close button is cut off. With a word of 39 letters, the page is 539 pixels wide, and the history opens with the start of each line out of view. "Kilometerfresser Berlin" fits.

### For the owner to decide
These look deliberate, or README.md or NOTES.md names them. I saw each one, and each could hurt someone.
- **A time that a marshal types in the next day starts on that day's date.** Changing only its hour and minutes gave a team 26:25:00 in place of 2:25:00, and the review listed nothing. A director's form starts on the race's day. Should a marshal's?
- **An arrival in the repeated hour can be an hour out, and no screen shows it.** A director's form for a missing time begins from another team's. From 01:35 BST, a typed 01:10 is saved as BST, even if GMT was meant. Typing it again gets "That wouldn't change anything". Should the form ask which is meant?
- **With no signal, a slip that's already saved blocks the real arrival.** The team's button is off, and its bib gets "has already arrived", so the marshal needs paper. Should the desk keep a second tap?
- **A tap is saved with a wrong time, and no warning, if the phone's clock is changed and the page is reloaded with no signal.** With the clock put back two minutes, and a reload before and after the tap, it was saved two minutes early. Should such a tap be listed in the review?
- **A race that an early release made final can still show the wrong winner.** In test/earlier_release, the Otters missed Mill's cutoff with no send-off on record, and are first in "Final". With the same times in "Open", they're incomplete. Should a director be told to reopen such a race?
