# Notes

## Open questions
There are none.

## Rules that always hold

### Who may see and do what
| Who | Sees | Does |
|-|-|-|
| Anyone, even signed out | Races, courses, standings, each team's legs and runners' names, the reason for a correction, and that a time is confirmed | Creates an account |
| A marshal | The same | Records arrivals and the send-off at their own point, or that nobody was sent off, and mends them |
| A captain | Also their own team's queries | Names their runners, queries a time, and withdraws a query that's still open |
| A director | Also every query, the log, and people's email addresses | Sets up any race, appoints marshals and captains, corrects and confirms times, answers queries, and makes results final |
| An admin | The same as a director | Also appoints directors |

Results are public. One person may have several jobs, such as captain and marshal, and the log says who entered each time.

### Scoring
- The first leg starts with the race. Every other starts at the teammate's arrival or the group send-off, whichever came first. That's when the runners really left, and not the cutoff.
- In an open race, a team that arrived after a handoff's cutoff is incomplete until a send-off or "Nobody was sent off" is on record there. Its next leg has no start and no time. After "Nobody was sent off", each next leg starts at the teammate's arrival.
- A team's time is its runners' own times, added up.
- A team's hidden deficit is how long after each send-off its incoming runner arrived, added up. So its time is its time at the finish line plus that deficit, and a send-off never gains or costs it a second.
- A team with a missing time is shown as incomplete, and is never ranked above a complete one.
- No leg counts as taking no time, or less.

### Times
- A marshal records times only at their own point, and may mend their own slips there.
- Only a director corrects or confirms a time. A marshal never changes one that a director has corrected, confirmed or let stand.
- A marshal may fill in a time that a director took away or let stand empty. It counts, and the review lists it until a director confirms or corrects it.
- A marshal can't send runners off, or record that nobody was, before the point's cutoff.
- "Nobody was sent off" takes the send-off's place, and is logged, mended, taken away, corrected, confirmed and queried as a time is. It's never an arrival.
- No time is recorded before it has happened, and every time is after its race's start.
- Every change to a time is kept, with who made it. Only deleting the whole race erases it.

### Queries
- Only a team's captain can raise its query, and only a director can answer it.
- A query is filed under its own team, and is about that team's arrival or a send-off. It says who raised it and who answered it.
- Nobody but that captain and the directors can read it. In public, a time that was let stand looks just like one that was confirmed with no query.
- An answered query never changes.
- When a query is answered as corrected, that time is on record as a director's, even if a marshal had already mended it to the same.

### Races
- Only a director sets up a race, its course and its teams. A captain changes only their own runners' names.
- No two teams in a race have the same bib.
- Once a race has a time, its points stay the same, in the same order.
- Once a race has a time, each change to its start or to a cutoff is logged, with its author and both values. Adding or removing a cutoff counts.
- Results can't be made final while a query is open, or from a screen that has missed a change to a time, the start or a cutoff.
- Final results don't change, and nor does anything else in a final race. One that was made final before unrecorded send-offs counted as missing keeps its results until it's reopened.

## Other rules that a user would notice
- Times are kept to the whole second, rounded down. They're shown and typed in the device's time zone.
- In the hour that repeats when the clocks go back, a typed time is taken as the reading nearer to the one that its form began from.
- A desk goes by the server's clock, and not the phone's. It remembers the difference, asks every 30 seconds, and at once if the phone's clock jumps. A tap that's made before the first answer, or after a jump, is put right when the next answer comes. README.md says when it can't be.
- The server accepts a time that's up to five seconds ahead of its own clock.
- A tap that hasn't been saved stays on the phone, and any of that account's tabs sends it. After a sign-out, it waits for that account's next sign-in.
- The first time to reach the server stands. A second marshal's tap for the same runner is refused, and stays on their screen until they discard it.
- If a discarded tap had reached the server, it's taken away once there's a signal, and the log shows both. The marshal is told if they may no longer do that, as when a director has confirmed it. A tap is known by its account and its second, so two phones shouldn't share an account.
- A time that makes a leg end before it starts is still saved, since the wrong one may be another point's. The team is incomplete, and the director's review lists it.
- If a team has no arrival at a point that has a send-off, its next runner is presumed to have left with the group. The team stays incomplete.
- A confirmed time reads "Confirmed by a director", and keeps its reason if it was a correction. A director can still correct it, and a captain can still query it.
- A time that's let stand empty is logged, and shows nothing in public, since that would give the query away.
- A time that an earlier release let stand isn't locked until a director confirms it. If it was empty when it was queried and a marshal has filled it in, the review lists it.
- An incomplete team is said to lack only the first thing that it's missing. While that's a send-off, its deficit is "Not known yet".
- "Nobody was sent off" stands against a send-off's tap, as a first time does, and needs a signal. A director can record it at any handoff, even before the cutoff.
- A desk that a marshal has opened on a phone opens there again with no signal, until they sign out. It shows the teams and times as last heard, and takes taps. README.md has the limits.
- Teams that tie share a place. Incomplete teams go by how many legs they have times for, counting from the first, and then by the time of those legs.
- The standings after a leg count only the times up to there, so a team can be complete in those and incomplete overall.
- The order on the road goes by the furthest point that any of a team's runners has reached, and then by who got there first.
- Points go in order of distance, and the furthest is the finish, which has no send-off. A marshal can't send runners off from a point that has no cutoff.
- A director can record a send-off at any time in the race, in case runners really left early. One who also marshals a point has both jobs' buttons there.
- A team can have one open query about each time, and none until the race has a time. Queries belong to the team, so a new captain inherits them.
- A correction that answers a query says in public only "After a captain's query".
- A team that has times or queries can't be removed. One that drops out stays incomplete.
- Runners are named by leg number, so adding a point in the middle of the course doesn't move their names.
- Deleting a race takes its name, typed out, and a final race has to be reopened first.
