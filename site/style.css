@import "stet/look";

/* Deep blue reads well outdoors, and leaves orange free to mean one thing: hidden time. */
@palette { color: #1d4ed8; gray: cool }

:root {
  --deficit: light-dark(#c2410c, #fb923c);
  --deficit-soft: light-dark(#ffedd5, #431d0b);
}

/* The first screen */
.welcome { display: flex; flex-wrap: wrap; gap: 2rem 4rem; align-items: center; padding-block: 1.5rem }
.welcome > :first-child { flex: 1 1 22rem; font-size: 1.125rem }
.welcome h1 { font-size: clamp(2rem, 5vw, 3.25rem); line-height: 1.05; font-weight: 800; letter-spacing: -0.03em }
.races { display: grid; grid-template-columns: repeat(auto-fill, minmax(min(22rem, 100%), 1fr)); gap: 1rem; padding: 0; list-style: none }

/* A race's heading */
.race-heading { display: grid; gap: 0.25rem }
.race-heading h1 { font-weight: 800; letter-spacing: -0.02em }
.race-tabs { display: flex; gap: 1.5rem; margin-top: 0.5rem; overflow-x: auto; box-shadow: inset 0 -1px var(--border) }
.race-tabs a { display: flex; gap: 0.4rem; align-items: center; padding-block: 0.6rem; border-bottom: 2px solid transparent; color: var(--muted-foreground); font-weight: 550; text-decoration: none; white-space: nowrap }
.race-tabs a:hover { color: var(--foreground) }
.race-tabs a[aria-current] { border-color: var(--primary); color: var(--foreground) }

/* Setting up the course */
.leg-number { display: inline-grid; flex: none; place-items: center; width: 1.75rem; height: 1.75rem; border-radius: 50%; background: var(--selected); color: var(--primary-text); font-weight: 700 }
.course-setup > li { flex-wrap: wrap }
.course-setup .about { flex: 1 1 12rem }
.course-setup .marshals { flex: 2 1 14rem }

/* Accounts */
.sign-in { width: 100%; max-width: 24rem; margin-inline: auto }
.signed-out { visibility: hidden }
.sign-in-again { width: 26rem; border: 0; background: none; box-shadow: none }
.sign-in-again[open] { display: grid; gap: 1rem }
.sign-in-again > .row { order: -1 }
.sign-in-again::backdrop { background: var(--background) }
fieldset[name=code] { display: contents }
