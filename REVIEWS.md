# Reviews

## 2027-01-09, at commit 1d2effd

I read all the code but the sign-in screens and the mail, and ran the built server with Chromium at desktop and phone widths. I tried strangers and members on directors' calls, 16 taps at once, a kill with a history open, stale corrections and sign-offs, queries, forms left open while times came in, 200 taps and a reload with no signal, wrong and slow phone clocks, the night the clocks go back, odd names and addresses, and the three earlier releases' data. In a race of 1,000 teams and 36 legs, every place and total matched my own sums, and no reply took over 0.1 s.

Only the first two bugs can change a result, and both are rare.

### Bugs, worst first

**1. A second marshal's tap is lost without a word if it's in the same second as the first's.**
- Input: Mo and Bo marshal Ford, and Bo has no signal. A runner comes in, and both tap the team at 13:17:54. Mo's tap is saved. Mo then takes it away (Change, clear the time, Save), as they might on hearing that Bo has it. Bo's signal comes back.
- Right: Bo's tap is saved, since nothing is on record, or else it's refused and stays on Bo's screen. NOTES.md says "A tap that hasn't been saved stays on the phone", and "A tap is known by its account and its second". With Bo's tap one second later, it is saved.
- Seen: the server replies that it succeeded, and saves nothing. Bo's phone drops the tap and shows no notice. The team has no time at Ford, and the log has no line by Bo.
- In the other order, Bo's tap arrives while Mo's is on record. It's accepted, where NOTES.md says that it's "refused, and stays on their screen". If Mo then discards theirs, the team is again left with no time.

**2. A cutoff that's typed in the repeated hour is saved an hour early.**
- Input: the director's device is in Europe/London, and the race starts at 23:00 on 2026-10-24. Mill's cutoff is 02:00 on the 25th, just after the clocks go back. Under Edit Mill, they change it to 01:45.
- Right: 01:45 GMT, which is 15 minutes earlier. NOTES.md says that in that hour "a typed time is taken as the reading nearer to the one that its form began from".
- Seen: it's saved as 01:45 BST (00:45 UTC), which is 75 minutes earlier, and reads just "Cutoff Sun 1:45 AM". Likewise, changing 01:45 GMT to 01:50 moves it 55 minutes earlier. The cutoff decides when runners may be sent off, and who has missed it.

**3. A marshal is told that a tap wasn't saved, when it was.**
- Input: open a desk, lose the signal, and tap a team. Reload 3 seconds later, agreeing to leave the page. Then get the signal back.
- Right: once the tap is saved, nothing says otherwise. README.md offers this very use of the desk.
- Seen: the tap is saved with the right time, but the page then says "Your last change wasn't saved before you left." That was still there 35 seconds later, and doesn't say which tap it means. With 40 seconds between the tap and the reload, it didn't appear.

**4. A history doesn't fit a phone if the team's name has a long word.**
- Input: a team named `#WeThoughtTheySaidRumNotRun` has a mended time. Open its history on a screen that's 360 or 390 pixels wide.
- Right: the ticket says "It must fit a phone", and a name may have 60 characters.
- Seen: the page is 449 pixels wide, and the history runs off its right edge. At 360, half of the Close button is cut off. With a word of 39 letters, the page is 539 pixels wide, and the history opens with the start of each line out of view. "Kilometerfresser Berlin" fits.

### For the owner to decide
These look deliberate, or README.md or NOTES.md names them. I saw each one, and each could hurt someone.
- **A time that a marshal types in the next day starts on that day's date.** Changing only its hour and minutes gave a team 26:25:00 in place of 2:25:00, and the review listed nothing. A director's form starts on the race's day. Should a marshal's?
- **An arrival in the repeated hour can be an hour out, and no screen shows it.** A director's form for a missing time begins from another team's. From 01:35 BST, a typed 01:10 is saved as BST, even if GMT was meant. Typing it again gets "That wouldn't change anything". Should the form ask which is meant?
- **With no signal, a slip that's already saved blocks the real arrival.** The team's button is off, and its bib gets "has already arrived", so the marshal needs paper. Should the desk keep a second tap?
- **A tap is saved with a wrong time, and no warning, if the phone's clock is changed and the page is reloaded with no signal.** With the clock put back two minutes, and a reload before and after the tap, it was saved two minutes early. Should such a tap be listed in the review?
- **A race that an early release made final can still show the wrong winner.** In test/earlier_release, the Otters missed Mill's cutoff with no send-off on record, and are first in "Final". With the same times in "Open", they're incomplete. Should a director be told to reopen such a race?

## 2027-01-09, a second look, at commit d6860b6

I looked where the review above didn't: at accounts and mail, and at where a marshal's finger lands. I ran the built server with Chromium, using touch at widths from 320 to 1,280 pixels, behind a proxy that cut or stalled the signal. I didn't retry that review's bugs, and the code hasn't changed since.

These held:
- joining, invitations, resets and disabled accounts, and mail through a local relay that was down and then refused an address
- unsent taps through a sign-out or an ended session, which kept their times
- half-typed dates, odd years and distances, formulas in runners' names, two people editing a lineup, and printing 200 teams
- a kill during 16 streams of taps, which lost none that had been accepted, and a data file cut short, which the server refused to start on
- a desk of 1,000 teams on a slowed browser, and 1,000 followers of teams' screens, with which no tap took over 22 ms to save

I didn't try a real phone, another browser, or a backup, whose tool isn't in this copy of Stet.

The first three bugs can each cost a team its time, or give it a wrong one.

### Bugs, worst first

**1. A touch on the "Waiting for the server" notice can discard a runner's time.**
- Input: on a phone of 390 by 800 pixels, open a desk, lose the signal, and tap the Otters, the Hares and the Owls. Once the black notice has come, open "3 times are kept on this device until saved". The notice covers the first two lines. Aim for its Dismiss, and miss by 10 pixels to the left.
- Right: the notice goes, or nothing happens. NOTES.md says "A tap that hasn't been saved stays on the phone", and the marshal couldn't see any Discard button there.
- Seen: the touch presses the Otters' hidden Discard. The list says that their time is discarded, with no question first and no way to undo it. When the signal is back, only the Hares and the Owls have times.
- With the list closed, the same touch records an arrival for the team whose button is under the notice, and that's saved. The style sheet lets touches through on purpose, but this one was meant for Dismiss.

**2. The teams' buttons move, and a tap is saved for the wrong team.**
- Input: a director who also marshals Mill has reloaded its desk with no signal, on a phone that's 390 pixels wide. The race has 30 teams. The signal comes back just as they tap the number on team 14's button.
- Right: team 14 gets the time. The desk is meant to keep its buttons still, and src/kept_desk.tests says that they "stay put when the signal is back".
- Seen: every button drops 44 pixels, and team 11 gets the time, with no notice. They drop as far for a marshal who captains "Harbor Striders". For someone who only marshals, they stayed put.
- It also happens with a good signal, to any marshal, on a tablet that's 820 pixels wide. Mill has a cutoff and 12 teams, of which 10 are still out. Two arrive together, and the marshal taps team 1 and, 0.4 seconds later, just below the middle of team 2. The first tap lifts every button 52 pixels, and the second is saved for team 8. Of the 16 widths that I tried, only that one did so.

**3. A bib that's being typed when the signal comes back isn't recorded.**
- Input: reload a desk with no signal. Team 12 arrives, so type 1 under Bib. The signal comes back, and the real desk takes over. Type 2, and press Enter.
- Right: team 12 is recorded. README.md offers this very use of the desk, and nothing that the marshal did left it.
- Seen: the field is emptied and loses the focus, so the 2 and the Enter do nothing, and the team has no time. A notice says "This page has changed, and your text may not have been saved. You had typed: “1”".

**4. A captain's query can send a time that the form no longer shows.**
- Input: under "Query a time", choose Mill's send-off, type 1:09 PM, and tick "Nobody was sent off". Choose an arrival, and then the send-off again. Write a message, and send it.
- Right: the query says what the form shows.
- Seen: the box is now unticked, but the fields for the time stay hidden, so the form seems to suggest nothing. The query is saved with "Captain says Sat 1:09:00 PM".

### For the owner to decide
I saw each of these, and each could hurt someone.
- **A session can end in mid-race, and take the desk with it.** It ends 30 days after the sign-in, even if the desk was in use minutes before (seen on a scene's clock), or when the password is changed elsewhere. The desk turns into a visitor's screen with no buttons, or is covered by a sign-in form. One moment of signal is enough for that, and with no signal afterwards the desk won't open. NOTES.md says that it opens "until they sign out". Should a desk go on taking taps, or warn that its session is nearly over?
- **A cutoff or a wave that's a week late looks right.** I set a race up on the wrong Saturday, and then mended its start. Its cutoff and its second wave stayed a week later, and the course screen still read "Cutoff Sat 1:03 PM" and "Sat 12:33:00 PM". An hour after the real cutoff, the desk said "Cutoff in 166:59:21". Should the setup show dates?
- **A refused bib stays in its field, and the next is added to it.** Type 1, which "has already arrived", and then 2 for the next runner, and team 12 is recorded. Should a refusal clear or select the field?
- **Two buttons that are touched at once record neither team,** as with two thumbs in a close finish. Taps 0.15 seconds apart were all saved. This was Chromium's emulated touch, so try it on a phone.
- **Sign out doesn't ask first, even with no signal and taps unsent.** On a phone it's a bare icon above the desk. One touch erases the desk, and the taps aren't sent until that marshal signs in on that phone again. Should it ask?
- **Some screens are wider than a phone of 360 pixels.** A director's are all 387 wide, which cuts off Sign out. The race's screens are 424 wide for the captain of a team whose name has 49 characters.
