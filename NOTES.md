# Notes

## Open questions
None.

## Rules that always hold

### Who may see and do what
Nobody does more than their jobs allow, and one person may have several.

| Who | Sees | Does |
|-|-|-|
| Anyone, even signed out | Races, courses, waves, standings, each team's wave, start, legs and runners' names, the reason for a correction, that a time is confirmed, and each time's history | Creates an account |
| A marshal | The same | Records arrivals and the send-off at their own point, and mends them |
| A captain | Also their own team's queries | Names their own runners, queries their team's arrival, its start or a send-off, and withdraws a query that's still open |
| A director | Also every query, the log, and people's email addresses | Sets up any race, its course, its waves and its teams, appoints marshals and captains, corrects and confirms times, answers queries, and makes results final |
| An admin | The same as a director | Also appoints directors |

### Scoring
- A team's first leg starts with its own wave. Every other starts at the teammate's arrival or the group send-off, whichever came first. That's when the runners really left, and not the cutoff.
- A team's time is its runners' own times, added up, and no leg counts as taking no time, or less.
- A team's hidden deficit is how long after each send-off its incoming runner arrived, added up. So a complete team's time is its finish, less its own wave's start, plus that deficit.
- A team with a missing time is incomplete, and is never ranked above a complete one.
- If a team arrived after a handoff's cutoff, the send-off there is a missing time until it's on record, and the next leg has no start. After "Nobody was sent off", that leg starts at the arrival.

### Races and waves
- The race's start is its first wave, which can't be removed. Other waves start after it, and every wave starts before every cutoff and every recorded send-off. Moving one moves no other.
- No two waves in a race share a name or a start, and no two teams share a bib.
- Each team is in one wave, and a wave that has teams can't be removed.
- Once a race has a time, its points stay the same, in the same order.
- Results can't be made final while a query is open, or from a screen that has missed a line of the log.
- Nothing in a final race changes until it's reopened. That includes the results of one that was made final before unrecorded send-offs counted as missing.

### Times
- No time is recorded before it has happened, and every time is after its race's start.
- A marshal can't record a send-off before the point's cutoff.
- "Nobody was sent off" takes the send-off's place, and follows the same rules. It's never an arrival.
- A marshal never changes a time that a director has corrected, confirmed or let stand. They may fill in one that a director took away or let stand empty. It counts, and the review lists it until a director confirms or corrects it.

### The log and histories
- Every change to a time is logged, with who made it. Once a race has a time, so is each change to a wave's start, a team's wave or a cutoff, with both values. Adding or removing a cutoff counts. Only deleting the race erases any of it.
- A history has only its own time's lines, in the order that they were entered, and the last agrees with what's on record.
- A history never says who made an entry, beyond "a marshal" or "a director".

### Taps
- A touch or a typed bib records only the team that the marshal chose.
- On an open desk, only scrolling, resizing or a change to the race's setup moves a team's button. That goes for every width from 320 to 1,280 pixels, whatever other jobs the marshal has.
- A touch on a notice presses nothing beneath it. No notice covers the list of unsent times, and every team's button can be scrolled into reach while one shows.
- No tap is lost without a word. Once the desk has taken it, it's saved, or it stays on the phone until its marshal discards it.
- No tap is saved twice, even if its time has been taken away.

### Queries
- A query is filed under its own team, and says who raised it and who answered it. Once it's answered, it never changes.
- In public, a time that was let stand looks just like one that was confirmed with no query, and nothing shows that a start was queried. So letting a time stand that's empty or already confirmed shows only in the director's log.
- When a query is answered as corrected, that time is on record as a director's, even if a marshal had already mended it to the same.
- The answer to a query about a start either moves the team to the wave that it names, or leaves it where it is.

## Other rules that a user would notice

### Setting up
- Points go in order of distance, and the furthest is the finish, which has no send-off.
- Runners are named by leg number, so adding a point in the middle of the course doesn't move their names.
- A race "has waves" once it has a second. Only then do its screens and its spreadsheet name them, is the order on the road shown with the time of day, and can a captain query their start.
- The first wave is "Main" until it's renamed. Names that differ only in capitals, or in spaces at their ends, count as the same.
- Teams are moved by bibs and ranges with commas between, such as `1-40, 52`. A range takes whichever teams are in it, even none. A lone bib that no team has, a backwards range or unreadable text refuses the whole move.
- Adding, renaming or removing a wave, or entering a team, isn't logged. A line about a wave's start or a team's wave has the names of the time, and stays if either is removed.
- A team that has times or queries can't be removed. One that drops out stays incomplete.
- Deleting a race takes its name, typed out.

### At a desk
- A desk goes by the server's clock. It remembers the difference, asks every 30 seconds, and at once if the phone's clock jumps. A tap that's made before the first answer, or after a jump, is put right when the next answer comes.
- A desk marks a team "Not started" until its wave goes, and takes its tap once the first wave has gone. The race's tabs there are one row that scrolls sideways.
- A refused bib is cleared from its field, which keeps the focus. That includes one that's unreadable, or entered before the start. The reason stays in view until the next bib or tap.
- Any of that account's tabs sends a tap that's still on the phone. A tap is known by its account and its second, so two phones shouldn't share an account.
- The first time to reach the server stands, as does "Nobody was sent off". Another marshal's tap is then refused, even in the same second, and stays on their screen until they discard it or "Try again" saves it.
- If a discarded tap had reached the server, it's taken away once there's a signal, and the log and the history show both. The marshal is told if they may no longer do that, as when a director has confirmed it.
- A marshal can't send runners off from a point that has no cutoff. A director can record a send-off, or that there was none, at any handoff and before its cutoff. One who also marshals there has both jobs' buttons.

### Entering a time
- Times are kept to the whole second, rounded down, and may be up to five seconds ahead of the server's clock. They're shown and typed in the device's time zone.
- A form begins at the time on record, or at the captain's if it answers a query that gave one. With neither, a director's begins at another of that point's times.
- Otherwise it begins at the latest time at that point, the send-off included, or else at the nearest earlier point that has one, or else at the race's start. If that's less than six hours ago, or still to come, it begins at the present.
- In the hour that repeats when the clocks go back, a typed arrival or send-off is taken as the reading nearer to the one that its form began from.
- A time is saved even if it makes a leg end before it starts, or if its team's wave is a later one that hadn't gone before it. So is a change of wave or start that causes that. The team is incomplete, and the review lists each such arrival. A leg that it leaves with no time reads "Times conflict".

### Standings
- Teams that tie share a place. Incomplete teams go by how many legs they have times for, counting from the first, and then by the time of those legs.
- The order on the road goes by the furthest point that any of a team's runners has reached, and then by who got there first.
- The standings after a leg count only the times up to there, so a team can be complete in those and incomplete overall. Standings that are narrowed to one wave keep the overall places and gaps.
- An incomplete team is said to lack only the first thing that it's missing. While that's a send-off, its deficit is "Not known yet".
- In an open race, if that first thing is an arrival and the team has none at a later point, it's "Out on leg 2", or "Starts at" until its wave goes by the server's clock. Later points count for this even in the standings after a leg.
- If a team has no arrival at a point that has a send-off, its next runner is presumed to have left with the group.

### Corrections, queries and histories
- A confirmed time reads "Confirmed by a director", and keeps its reason if it was a correction. It can still be corrected or queried.
- A team can have one open query about each time and one about its start, and none until the race has a time. Queries belong to the team, so a new captain inherits them.
- A captain queries their start under "Query a time". If the team has been moved since, the director can answer with the wave that it's now in.
- A correction that answers a query says in public only "After a captain's query". If a director had already corrected the time to that, it keeps its reason and any confirmation.
- A team's screen offers the history of each of its arrivals, and of the send-off at each handoff, if that has more than one line. A send-off's is beside the start of the next leg, even at a point with no cutoff.
- A history's line has when the server saved it, the time that it gave, and a director's reason. It reads "Recorded by a marshal" if nothing was on record, and otherwise "Mended by a marshal", or "Corrected by a director", "Confirmed by a director" or "Taken away by" either. That goes by the job that was used.

### Races that an earlier release saved
- The review lists a missing send-off even in a final race that keeps its results without it.
- A time that an earlier release let stand isn't locked until a director confirms it. If it was empty when it was queried and a marshal has filled it in, the review lists it.
