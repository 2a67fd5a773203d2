# Notes

## Open questions
The brief doesn't settle these. Each has the answer that the app gives today.

Please answer the first three before a real race, since each can change who wins.

- **Is a send-off that nobody recorded a "missing time"?** No. The leg starts at the teammate's arrival and the team is complete, so a late team's time is too quick by its whole deficit. In the tests' race, the Otters then win in 2:40:00, though they took 2:52:30 and the Hares 2:45:00. The director's review lists it, but the public standings give no warning, and the results can be made final. The alternative is that a team which arrived after a cutoff is incomplete until someone records the send-off, or that there was none. That could change results that are already final.
- **Does "Let it stand" put a time out of the marshal's hands?** No. Only a correction does, and a director can't correct a time to what it already is. So a marshal, who may also be that team's captain, can then change it to the time that the director refused. The captain sees the time that's on record now, and can query it again. The alternative is to save a time that stands as the director's. That would also need a way to confirm a time, for queries that are already answered.
- **May a marshal put back a time that a director took away?** Yes, even the same one, so that they can record the real arrival after a slip. The alternative is that only a director can then fill it.
- **Should moving a race's start be logged?** It isn't, though it changes every total. Nor does it stop a director who is just then making the results final, as a change to a time does.
- **Does a leg start at the cutoff, or when the runners really left?** When they left. The cutoff only says how early a marshal may send them.
- **May a captain query a rival's time?** No, only their own team's arrivals, and any send-off.
- **May a marshal mend their own slip?** Yes, at their own point, until a director has corrected that time.
- **Are results public?** Yes. Anyone with the address sees teams, runners' names and times.
- **May one person have two jobs,** such as captain and marshal? Yes, since teams often supply the volunteers. The log says who entered each time.

## Rules that always hold

### Who may see and do what
| Who | Sees | Does |
|-|-|-|
| Anyone, even signed out | Races, courses, standings, each team's legs, and the reason for a correction | Creates an account |
| A marshal | The same | Records arrivals and the send-off at their own point, and mends them |
| A captain | Also their own team's queries | Names their runners, queries a time, and withdraws a query that's still open |
| A director | Also every query, the log, and people's email addresses | Sets up any race, appoints marshals and captains, corrects times, answers queries, and makes results final |
| An admin | The same as a director | Also appoints directors |

### Scoring
- The first leg starts with the race. Every other starts at the teammate's arrival or the group send-off, whichever came first.
- A team's time is its runners' own times, added up.
- A team's hidden deficit is how long after each send-off its incoming runner arrived, added up. So its time is its time at the finish line plus that deficit, and a send-off never gains or costs it a second.
- A team with a missing time is shown as incomplete, and is never ranked above a complete one.
- No leg counts as taking no time, or less.

### Times
- A marshal records times only at their own point.
- Only a director corrects a time, and a marshal can't overwrite the time that they set.
- A marshal can't send runners off before the point's cutoff.
- No time is recorded before it has happened, and every time is after its race's start.
- Every change to a time is kept, with who made it. Only deleting the whole race erases it.

### Queries
- Only a team's captain can raise its query, and only a director can answer it.
- A query is filed under its own team, and is about that team's arrival or a send-off. It says who raised it and who answered it.
- Nobody but that captain and the directors can read it.
- An answered query never changes.
- When a query is answered as corrected, that time is on record as a director's, even if a marshal had already mended it to the same.

### Races
- Only a director sets up a race, its course and its teams. A captain changes only their own runners' names.
- No two teams in a race have the same bib.
- Once a race has a time, its points stay the same, in the same order.
- Results can't be made final while a query is open. While they're final, nothing in the race changes.

## Other rules that a user would notice
- Times are kept to the whole second, rounded down. They're shown and typed in the device's time zone.
- In the hour that repeats when the clocks go back, a typed time is taken as the reading nearer to the one that its form began from.
- A desk goes by the server's clock, and not the phone's. It asks every 30 seconds, and at once if the phone's clock jumps. A tap that's made before the first answer, or after a jump, is put right when the next answer comes. README.md says when it can't be.
- The server accepts a time that's up to five seconds ahead of its own clock.
- A tap that hasn't been saved stays on the phone, and any of that account's tabs sends it. After a sign-out, it waits for that account's next sign-in.
- The first time to reach the server stands. A second marshal's tap for the same runner is refused, and stays on their screen until they discard it.
- If a discarded tap had reached the server, it's taken away once there's a signal, and the log shows both. The marshal is told if they may no longer do that. A tap is known by its account and its second, so two phones shouldn't share an account.
- A time that makes a leg end before it starts is still saved, since the wrong one may be another point's. The team is incomplete, and the director's review lists it.
- If a team has no arrival at a point that has a send-off, its next runner is presumed to have left with the group. The team stays incomplete.
- Teams that tie share a place. Incomplete teams go by how many legs they have times for, counting from the first, and then by the time of those legs.
- The standings after a leg count only the times up to there, so a team can be complete in those and incomplete overall.
- The order on the road goes by the furthest point that any of a team's runners has reached, and then by who got there first.
- Points go in order of distance, and the furthest is the finish, which has no send-off. A marshal can't send runners off from a point that has no cutoff.
- A director can record a send-off at any time in the race, in case runners really left early. One who also marshals a point has both jobs' buttons there.
- A team can have one open query about each time, and none until the race has a time. Queries belong to the team, so a new captain inherits them.
- A correction that answers a query says in public only "After a captain's query".
- A team that has times or queries can't be removed. One that drops out stays incomplete.
- Runners are named by leg number, so adding a point in the middle of the course doesn't move their names.
- Deleting a race takes its name, typed out, and a final race has to be reopened first.
