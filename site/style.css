@import "stet/look";

/* Deep blue reads well outdoors, and leaves orange free to mean one thing: hidden time. */
@palette { color: #1d4ed8; gray: cool }

:root {
  --deficit: light-dark(#c2410c, #fb923c);
  --deficit-soft: light-dark(#ffedd5, #431d0b);
}

/* The bar is one row, which fits the window whoever is signed in. */
.shell > header { flex-wrap: nowrap }
.shell > header > .row { flex: none }
.shell > header span { overflow: hidden; text-overflow: ellipsis; white-space: nowrap }
.shell > header .wide-only { max-width: 25vw }
.brand { flex: 0 1 auto; min-width: 0 }

/* The first screen */
.welcome { display: flex; flex-wrap: wrap; gap: 2rem 4rem; align-items: center; padding-block: 1.5rem }
.welcome > :first-child { flex: 1 1 22rem; font-size: 1.125rem }
.welcome h1 { font-size: clamp(2rem, 5vw, 3.25rem); line-height: 1.05; font-weight: 800; letter-spacing: -0.03em }
.races { display: grid; grid-template-columns: repeat(auto-fill, minmax(min(22rem, 100%), 1fr)); gap: 1rem; padding: 0; list-style: none }

.races > li { position: relative; margin: 0; justify-content: start; align-content: start }
.races > li:hover { border-color: var(--primary) }
.races h3 { font-size: 1.125rem }
.races h3 a { color: inherit; text-decoration: none }
.races h3 a::after { content: ""; position: absolute; inset: 0 }
.races .row a { position: relative; text-decoration: none }
.races .row:empty { display: none }

/* A race's heading */
.race-heading { display: grid; gap: 0.25rem }
.race-heading > * { margin: 0 }
.race-heading h1 { font-weight: 800; letter-spacing: -0.02em }
.race-heading :is(.race-tabs, .last-heard) { display: flex; margin-block: 0.5rem; box-shadow: inset 0 -1px var(--border); color: var(--muted-foreground); font-weight: 550 }
.race-heading .race-tabs { flex-wrap: wrap; gap: 0 1.5rem }
.race-tabs a { display: flex; gap: 0.4rem; align-items: center; padding-block: 0.6rem; border-bottom: 2px solid transparent; color: inherit; text-decoration: none; white-space: nowrap }
.race-tabs a:hover { color: var(--foreground) }
.race-tabs a[aria-current] { border-color: var(--primary); color: var(--foreground) }

/* Setting up the course */
.leg-number { display: inline-grid; flex: none; place-items: center; width: 1.75rem; height: 1.75rem; border-radius: 50%; background: var(--selected); color: var(--primary-text); font-weight: 700 }
.course-setup > li { flex-wrap: wrap }
.course-setup .about { flex: 1 1 12rem }
.course-setup .marshals { flex: 2 1 14rem }

/* A table's cards pull their buttons together, and these two mustn't be mistaken under a thumb. */
.team-buttons { --gap: 0.75rem; flex-wrap: nowrap; justify-content: end }
.team-buttons > button { margin-inline: 0 }

/* The course from left to right */
.course-strip { display: flex; padding: 0.5rem 0; overflow-x: auto; list-style: none }
.course-strip li { flex: 1 0 9.75rem; min-width: 0; margin: 0 }
.course-strip a { display: grid; color: inherit; text-align: end; text-decoration: none; white-space: nowrap }
.course-strip a:hover strong { color: var(--primary-text); text-decoration: underline }
.course-strip strong { overflow: hidden; text-overflow: ellipsis }
.course-strip small { color: var(--muted-foreground) }
.course-strip .sent-off { color: var(--deficit) }
.course-strip .track { position: relative; height: 0.3rem; margin: 0.35rem 1rem 0.7rem 0; background: var(--accent) }
.course-strip .track > span { display: block; height: 100%; background: var(--primary) }
.course-strip .track::after { content: ""; position: absolute; top: -0.35rem; right: -1rem; width: 1rem; height: 1rem; box-sizing: border-box; border: 3px solid var(--primary); border-radius: 50% }
.course-strip .all-in .track::after { background: var(--primary) }

/* Standings */
.standings { display: flex; flex-wrap: wrap; gap: 2rem 3rem; align-items: start }
.standings > section { flex: 1 1 44rem; min-width: 0 }
.standings > section { margin: 0 }
.standings header select { width: auto; max-width: 100% }
.standings .search { flex: 0 1 12rem }
.waves { --gap: 0.25rem 1.5rem; padding: 0; list-style: none; color: var(--muted-foreground) }
.waves li { margin: 0 }
.waves strong { color: var(--foreground) }
td small { display: block; color: var(--muted-foreground); font-weight: 400 }
.team { display: flex; gap: 0.75rem; align-items: center }
.team a { font-weight: 600 }
.place { min-width: 1.5rem; font-size: 1.125rem; font-weight: 800; text-align: end; font-variant-numeric: tabular-nums }
.place.provisional { color: var(--muted-foreground); font-weight: 400; font-style: italic }
.bib { display: inline-block; flex: none; min-width: 2.25rem; padding: 0.1rem 0.3rem; border: 1px solid var(--input); border-radius: 0.25rem; background: var(--card); font-size: 0.875rem; font-weight: 700; text-align: center; font-variant-numeric: tabular-nums }
.deficit { padding: 0.1rem 0.45rem; border-radius: 0.3rem; background: var(--deficit-soft); color: var(--deficit); font-weight: 650; font-variant-numeric: tabular-nums }
.road time { white-space: nowrap }
td small.danger { color: var(--destructive) }

/* The chart of the two orders */
.order-chart { display: grid; flex: 1 1 20rem; grid-template-columns: minmax(0, 1fr) 4.5rem minmax(0, 1fr); gap: 0.5rem; max-width: 32rem; margin: 0; padding: 1rem; border-radius: var(--radius); background: var(--muted); font-size: 0.875rem }
.order-chart h3 { margin: 0; font-size: inherit; text-align: end }
.order-chart h3.right { grid-column: 3; text-align: start }
.order-chart ol { margin: 0; padding: 0; list-style: none }
.order-chart li { height: 2.25rem; margin: 0; overflow: hidden; line-height: 2.25rem; text-overflow: ellipsis; white-space: nowrap }
.order-chart .on-road { text-align: end }
.order-chart svg { width: 100%; height: 0; min-height: 100% }
.order-chart line { stroke: var(--primary-text); stroke-width: 2; stroke-linecap: round; vector-effect: non-scaling-stroke }
.order-chart line.owes { stroke: var(--deficit) }
.order-chart line.unsure { stroke-dasharray: 3 5 }
.order-chart.is-pointed :is(li, line):not(.pointed) { opacity: 0.3 }
.order-chart figcaption { grid-column: 1 / -1; color: var(--muted-foreground) }

/* A point */
.screen-title { font-size: 1.5rem; font-weight: 750 }
.time-of-day { font-variant-numeric: tabular-nums }
.correction { display: block; color: var(--muted-foreground); overflow-wrap: anywhere }
.send-off-record { --gap: 1rem; padding-block: 0.75rem; border-block: 1px solid var(--border) }
.change-buttons { --gap: 0.35rem }
td .change-buttons { justify-content: end }
td dialog { text-align: start; white-space: normal }

/* A marshal's desk, sized for a cold thumb. Most of its tricks keep the teams' buttons, or tiles,
   from moving under a finger, which src/still_buttons.tests checks. */

/* A scroll bar that came and went would change the width of every tile. */
html:has(.tiles) { overflow-y: scroll }

/* The race's status and its tabs each get one row of a fixed height. Otherwise a new query's badge,
   or a kept desk's other words, could wrap and push the tiles down. */
main:has(> .tiles) .race-heading { grid-template-columns: minmax(0, 1fr) }
main:has(> .tiles) .race-heading .row { flex-wrap: nowrap; height: 1lh; overflow: hidden; white-space: nowrap }
main:has(> .tiles) :is(.race-tabs, .last-heard) { height: 2.75rem; max-width: none; overflow: auto hidden; scrollbar-width: thin }
main:has(> .tiles) .race-tabs { flex-wrap: nowrap }
main:has(> .tiles) .race-tabs a { padding-block: 0 }

/* A kept desk has a sentence where the tabs would be. The padding stands for a tab's underline. */
.last-heard { align-items: center; padding-bottom: 2px; line-height: 1.2 }

/* A page that gets shorter while it's scrolled to its end slides down. With a whole window's height
   below the tiles, none is in view by then. */
.tiles ~ .point-record { min-height: 100vh }

/* A kept desk has nothing below its tiles. This lets the last row scroll clear of the list of unsent
   times (40dvh at most) and the notices on it (25dvh). It's less than the real desk's 100vh, so the
   page can stay scrolled as far when that takes over. */
.kept main { padding-bottom: 70vh }

/* There the list is out of the flow, so opening or closing it doesn't change the page's length. */
.kept .unsaved-taps { position: fixed; inset-inline: 0 }

/* The clock and the send-off take their widths from the window alone, and cut their words short. */
.desk-top { display: flex; flex-wrap: wrap; gap: 0.75rem; white-space: nowrap }
.desk-top > * { min-width: 0; padding: 0.85rem 1.25rem; border-radius: var(--radius) }
.desk-top :is(strong, span) { overflow: hidden; text-overflow: ellipsis }
.clock { display: grid; flex: 1 1 17rem; background: #0f1f4b; color: #c9d6f8; font-variant-numeric: tabular-nums }
.clock strong { color: white; font-size: 2.25rem; line-height: 1.15 }
.send-off { display: flex; flex: 3 1 22rem; flex-wrap: wrap; gap: 0.75rem; align-items: center; background: var(--secondary) }
.send-off > div { display: grid; flex: 99 1 16rem; min-width: 0 }
.send-off strong { font-size: 1.25rem; font-variant-numeric: tabular-nums }
.send-off .primary { flex: 1 1 15rem; min-width: 0; min-height: 3.25rem; padding-inline: 0; font-size: 1.125rem; white-space: nowrap }
.send-off.due { background: var(--deficit-soft); box-shadow: inset 0 0 0 2px var(--deficit) }
.send-off .nobody { flex: 1 0 auto; min-height: 2.5rem; padding-inline: 1.5rem; border: 1px solid var(--input); background: var(--card); font-size: 0.875rem }
.send-off.due .primary { background: #c2410c; color: white }

/* The bib's field */
.by-bib { display: grid; grid-template-columns: minmax(0, 1fr) 7rem auto; gap: 0.35rem 0.5rem; align-items: center; max-width: none }
.by-bib > * { margin: 0 }

/* The line for a refusal is always there and one line high, so a refusal moves nothing. A long name
   is cut short, to leave 11em for the words after it. */
.by-bib [role=alert] { grid-column: 1 / -1; height: 1.25rem; overflow: hidden; line-height: 1.25rem; text-align: end; white-space: nowrap }
.by-bib .name { display: inline-block; max-width: calc(100% - 11em); overflow: hidden; text-overflow: ellipsis; vertical-align: top }

/* The tiles. Each one's last line keeps its height, whether it has a runner, a time or nothing. */
.by-bib + .tiles { margin-top: 0.25rem }
.tiles { display: grid; grid-template-columns: repeat(auto-fill, minmax(6.75rem, 1fr)); gap: 0.5rem }
.tile { display: grid; grid-template-columns: minmax(0, 1fr); gap: 0; padding: 0.7rem 0.4rem; border: 2px solid var(--primary); border-radius: var(--radius); background: var(--card); text-align: center; touch-action: manipulation }
.tile > * { overflow: hidden; text-overflow: ellipsis; white-space: nowrap }
.tile strong { font-size: 2rem; line-height: 1.15 }
.tile span { font-size: 0.8125rem; font-weight: 600 }
.tile small { height: 1lh; font-size: 0.75rem }
.tile svg { display: inline; width: 0.85rem; height: 0.85rem; margin-right: 0.2rem; vertical-align: -0.15rem }
.tile.early { border-color: var(--input); background: var(--muted); color: var(--muted-foreground) }
.tile.early small { color: var(--foreground); font-weight: 700 }
.tile.saved { border-color: transparent; background: var(--success-soft); color: var(--success); opacity: 1 }
.tile.unsaved { border: 2px dashed var(--warning); background: var(--warning-soft); color: var(--warning); opacity: 1 }

/* The list of unsent times stays at the foot of the window, and scrolls if it would hide much of it. */
.unsaved-taps { position: sticky; bottom: 0; z-index: 5; max-height: 40dvh; overflow-y: auto; padding: 0.5rem 1rem; border-top: 2px solid var(--warning); background: var(--warning-soft) }
.unsaved-taps details { border: 0 }
.unsaved-taps .row { margin-block: 0.25rem }

/* On a page that's shorter than the window, the list would stop above the foot, under the notices. */
.shell:not(.kept) > main:has(~ .unsaved-taps) { min-height: 100vh }

/* Stet's own notices are a band that sits on that list, whose height comes from
   site/src/unsaved_taps.stet. */
#notices { inset: auto 0 var(--unsaved-taps-height, 0px); width: auto; max-width: none; max-height: 25dvh; margin: 0; padding: 0.625rem 1rem; box-sizing: border-box; overflow-y: auto; border-radius: 0; box-shadow: none; transform: none; translate: none }

/* A browser gives a touch to the nearest button, unless what was touched has a pressed style too.
   It still does near Dismiss, so that's kept a finger's width from the edge. */
#notices:active, .unsaved-taps:active { outline: 0 }
#notices > * { min-height: 2.875rem }

@media (width < 40rem) {
  .shell > header > .row { --gap: 0px }
  .standings .search { flex-grow: 1 }
  .standings .search > * { width: 100%; max-width: none }
  .desk-top > * { padding: 0.6rem 0.85rem }
  .clock strong { font-size: 1.75rem }
  .by-bib { grid-template-columns: minmax(0, 1fr) auto }
  .by-bib h3 { grid-column: 1 / -1 }
  .by-bib [role=alert] { text-align: start }
}

@media (24rem <= width < 40rem) {
  .clock { display: flex; flex-basis: 100%; justify-content: space-between; align-items: baseline }
  .clock strong { flex: none }
}

/* A team */
.screen-title .bib { font-size: 1.125rem }
.stats dd.owes, td small.owes { color: var(--deficit) }
.timed { display: flex; flex-wrap: wrap; gap: 0.25rem 0.75rem; align-items: center }
.timed > div:first-child { min-width: min(8rem, 100%) }
.timeline { display: grid; grid-template-columns: fit-content(30%) 1fr; gap: 0.35rem 1rem; align-items: center; margin-inline: 0; padding: 1rem; border-radius: var(--radius); background: var(--muted); font-size: 0.875rem }
.timeline .who { overflow: hidden; text-overflow: ellipsis; white-space: nowrap }
.timeline .lane { position: relative; height: 1.25rem; overflow: hidden; background: linear-gradient(var(--border), var(--border)) center / 100% 1px no-repeat }
.timeline .lane > span { position: absolute; inset-block: 0; border-radius: 0.2rem }
.timeline .run { background: var(--primary) }
.timeline .overlap { min-width: 3px; background: repeating-linear-gradient(135deg, #f97316 0 5px, #fdba74 5px 8px) }
.timeline .axis { display: flex; grid-column: 2; justify-content: space-between }
.timeline :is(.axis, figcaption) { color: var(--muted-foreground) }
.timeline figcaption { grid-column: 1 / -1 }
header:has(+ .history) { flex-wrap: nowrap; align-items: start }
.history > li > div { display: grid; min-width: 0 }
.history > li > div > * { white-space: normal; overflow-wrap: anywhere }

/* Queries */
.queries { display: grid; gap: 1rem; max-width: 44rem; padding: 0; list-style: none }
.queries > li, .queries h3 { margin: 0 }
.message { white-space: pre-wrap; overflow-wrap: anywhere }
.reply { padding: 0.6rem 0.85rem; border-radius: var(--radius); background: var(--muted) }
.query-times { display: flex; flex-wrap: wrap; gap: 0.5rem 2rem; margin: 0 }
.query-times dt { color: var(--muted-foreground); font-size: 0.8125rem; font-weight: 400 }
.query-times dd { margin: 0; font-weight: 600; font-variant-numeric: tabular-nums }

/* The review */
.problems > li > .change-buttons { flex: none }
.problems > li > div > small { white-space: normal }

/* Forms */
.time-fields { display: grid; grid-template-columns: minmax(0, 1fr) 5rem; gap: 0.75rem; align-items: start }
.time-fields[hidden] { display: none }
.picker { display: grid; gap: 0.35rem }
.picker input { width: 100% }

/* Accounts */
.sign-in { width: 100%; max-width: 24rem; margin-inline: auto }
.signed-out { visibility: hidden }
.sign-in-again { width: 26rem; border: 0; background: none; box-shadow: none }
.sign-in-again[open] { display: grid; gap: 1rem }
.sign-in-again > .row { order: -1 }
.sign-in-again::backdrop { background: var(--background) }
fieldset[name=code] { display: contents }
