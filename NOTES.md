# Notes

## Open questions
None.

## Rules that always hold

### Who may see and do what
| Who | Sees | Does |
|-|-|-|
| Anyone, even signed out | Races, courses, waves, standings, each team's wave, start, legs and runners' names, the reason for a correction, that a time is confirmed, and each time's history | Creates an account |
| A marshal | The same | Records arrivals and the send-off at their own point, or that nobody was sent off, and mends them |
| A captain | Also their own team's queries | Names their runners, queries a time or their start, and withdraws a query that's still open |
| A director | Also every query, the log, and people's email addresses | Sets up any race and its waves, moves teams between waves, appoints marshals and captains, corrects and confirms times, answers queries, and makes results final |
| An admin | The same as a director | Also appoints directors |

Results are public. One person may have several jobs, such as captain and marshal, and the log says who entered each time.

### Scoring
- A team's first leg starts with its own wave. Every other starts at the teammate's arrival or the group send-off, whichever came first. That's when the runners really left, and not the cutoff.
- In an open race, a team that arrived after a handoff's cutoff is incomplete until a send-off or "Nobody was sent off" is on record there. Its next leg has no start and no time. After "Nobody was sent off", each next leg starts at the teammate's arrival.
- A team's time is its runners' own times, added up.
- A team's hidden deficit is how long after each send-off its incoming runner arrived, added up. So a complete team's time is its finish, less its own wave's start, plus that deficit. A send-off never gains or costs it a second, and no other wave's start affects it.
- A team with a missing time is shown as incomplete, and is never ranked above a complete one.
- No leg counts as taking no time, or less.

### Waves
- The race's start is its first wave, which can't be removed. Other waves start after it, and no two in a race share a name or a start.
- Every wave starts before every cutoff and every recorded send-off.
- Each team is in one wave, and a wave that has teams can't be removed.
- Moving one wave's start moves no other.
- Once a race has a time, no team's start changes unlogged. Each change to a wave's start or to a team's wave is logged, with its author and both values. Only deleting the whole race erases that.

### Times
- A marshal records times only at their own point, and may mend their own slips there.
- Only a director corrects or confirms a time. A marshal never changes one that a director has corrected, confirmed or let stand.
- A marshal may fill in a time that a director took away or let stand empty. It counts, and the review lists it until a director confirms or corrects it.
- A marshal can't send runners off, or record that nobody was, before the point's cutoff.
- "Nobody was sent off" takes the send-off's place, and is logged, mended, taken away, corrected, confirmed and queried as a time is. It's never an arrival.
- No time is recorded before it has happened, and every time is after its race's start.
- Every change to a time is kept, with who made it. Only deleting the whole race erases it.

### Taps
- A touch or a typed bib records only the team that the marshal chose.
- On an open desk, only scrolling, resizing or a change to the race's setup moves a team's button. That goes for every width from 320 to 1,280 pixels, whatever other jobs the marshal has.
- A touch on a notice presses nothing beneath it. No notice covers the list of unsent times, and every team's button can be scrolled into reach while one shows.
- No tap is lost without a word. Once the desk has taken it, it's saved, or it stays on the phone until its marshal discards it.
- No tap is saved twice, even if its time has been taken away.

### Histories
- A history's last line agrees with what's on record.
- A history has only its own time's lines, in the order that they were entered.
- A history never says who made an entry, beyond "a marshal" or "a director".

### Queries
- Only a team's captain can raise its query, and only a director can answer it.
- A query is filed under its own team, and is about that team's arrival, its start or a send-off. It says who raised it and who answered it.
- Nobody but that captain and the directors can read it. In public, a time that was let stand looks just like one that was confirmed with no query, and nothing shows that a start was queried.
- An answered query never changes.
- When a query is answered as corrected, that time is on record as a director's, even if a marshal had already mended it to the same.
- The answer to a query about a start either moves the team to the wave that it names, or leaves it where it is.

### Races
- Only a director sets up a race, its course, its waves and its teams. A captain changes only their own runners' names.
- No two teams in a race have the same bib.
- Once a race has a time, its points stay the same, in the same order.
- Once a race has a time, each change to its start or to a cutoff is logged, with its author and both values. Adding or removing a cutoff counts.
- Results can't be made final while a query is open, or from a screen that has missed a change to a time, a wave's start, a team's wave or a cutoff.
- Final results don't change, and nor does anything else in a final race. One that was made final before unrecorded send-offs counted as missing keeps its results until it's reopened.

## Other rules that a user would notice
- Times are kept to the whole second, rounded down. They're shown and typed in the device's time zone.
- A marshal's form for a missing time begins at the latest time on record at that point, the send-off included. Failing that, it's the latest at the nearest earlier point that has one, and then the race's start. If that's less than six hours ago, or still to come, the form begins at the present.
- A director's form does the same at a point with no times, and otherwise begins at one of that point's. One that answers a query begins at the captain's time, if they gave one.
- In the hour that repeats when the clocks go back, a typed arrival or send-off is taken as the reading nearer to the one that its form began from. A start or a cutoff isn't.
- A desk goes by the server's clock, and not the phone's. It remembers the difference, asks every 30 seconds, and at once if the phone's clock jumps. A tap that's made before the first answer, or after a jump, is put right when the next answer comes. README.md says when it can't be.
- The server accepts a time that's up to five seconds ahead of its own clock.
- A tap that hasn't been saved stays on the phone, and any of that account's tabs sends it. After a sign-out, it waits for that account's next sign-in.
- On a marshal's desk, the race's tabs are one row that scrolls sideways.
- A refused bib is cleared from its field, which keeps the focus. That includes one that's unreadable, or entered before the start. The reason stays in view until the next bib or tap.
- The first time to reach the server stands. A second marshal's tap for the same runner or send-off is refused, even in the same second, and stays on their screen until they discard it or "Try again" saves it. If nothing is on record it's saved, whatever others entered before.
- If a discarded tap had reached the server, it's taken away once there's a signal, and the log shows both. The marshal is told if they may no longer do that, as when a director has confirmed it. A tap is known by its account and its second, so two phones shouldn't share an account.
- A time that makes a leg end before it starts is still saved, since the wrong one may be another point's. The team is incomplete, and the director's review lists it.
- An arrival at or before a team's own start is saved, and so is a change of wave or start that causes one. The team is incomplete, and the review lists each such arrival. One at the first point leaves leg 1 with no time, and reads "Times conflict".
- An arrival at or before the *first* wave's start is refused, and so is moving the race's start past a recorded time.
- A race "has waves" once it has a second. Only then do its screens and its spreadsheet name them, is the order on the road shown with the time of day, and can a captain query their start.
- The first wave is "Main" until it's renamed. Names that differ only in capitals, or in spaces at their ends, count as the same.
- Adding, renaming or removing a wave, or entering a new team in one, changes no team's start, and isn't logged. These lines of the log have the names of the time, and stay if the wave or the team is removed.
- Teams are moved by bibs and ranges with commas between, such as `1-40, 52`. A range takes whichever teams are in it, even none. A lone bib that no team has, a backwards range or unreadable text refuses the whole move.
- Standings that are narrowed to one wave keep the overall places and gaps.
- A desk marks a team "Not started" until its wave goes, and still takes its tap once the first wave has gone.
- If a team has no arrival at a point that has a send-off, its next runner is presumed to have left with the group. The team stays incomplete.
- A confirmed time reads "Confirmed by a director", and keeps its reason if it was a correction. A director can still correct it, and a captain can still query it.
- A time that's let stand empty is logged, and shows nothing in public, since that would give the query away.
- A team's screen offers the history of each of its arrivals, and of the send-off at each handoff, if that has more than one line. A send-off's is beside the start of the next leg, even at a point with no cutoff. Starts and cutoffs have none.
- A history's line has the date and time when the server saved it, the time that it gave, and a director's reason. It reads "Recorded by a marshal" if nothing was on record, and otherwise "Mended by a marshal", or "Corrected by a director", "Confirmed by a director" or "Taken away by" either. That goes by the job that was used. A discarded tap that had reached the server reads as taken away.
- A history has no line for letting a time stand empty, or for confirming one that's already confirmed, and those don't count towards its two lines. No screen offers either but as a query's answer, so they would give the query away. The director's log has both.
- A time that an earlier release let stand isn't locked until a director confirms it. If it was empty when it was queried and a marshal has filled it in, the review lists it.
- An incomplete team is said to lack only the first thing that it's missing. While that's a send-off, its deficit is "Not known yet".
- In an open race, if that first thing is an arrival and the team has none at a later point, it's "Out on leg 2", or "Starts at" until its wave goes by the server's clock. Later points count for this even in the standings after a leg.
- "Nobody was sent off" stands against a send-off's tap, as a first time does, and needs a signal. A director can record it at any handoff, even before the cutoff.
- A desk that a marshal has opened on a phone opens there again with no signal, until they sign out or their session ends. It shows the teams and times as last heard, and takes taps. README.md has the limits.
- Teams that tie share a place. Incomplete teams go by how many legs they have times for, counting from the first, and then by the time of those legs.
- The standings after a leg count only the times up to there, so a team can be complete in those and incomplete overall.
- The order on the road goes by the furthest point that any of a team's runners has reached, and then by who got there first.
- Points go in order of distance, and the furthest is the finish, which has no send-off. A marshal can't send runners off from a point that has no cutoff.
- A director can record a send-off at any time in the race, in case runners really left early. One who also marshals a point has both jobs' buttons there.
- A team can have one open query about each time and one about its start, and none until the race has a time. Queries belong to the team, so a new captain inherits them.
- A captain queries their start under "Query a time". If the team has been moved since, the director can answer with the wave that it's now in.
- A correction that answers a query says in public only "After a captain's query".
- A team that has times or queries can't be removed. One that drops out stays incomplete.
- Runners are named by leg number, so adding a point in the middle of the course doesn't move their names.
- Deleting a race takes its name, typed out, and a final race has to be reopened first.
