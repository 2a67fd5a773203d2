@import "stet/look";

/* Deep blue reads well outdoors, and leaves orange free to mean one thing: hidden time. */
@palette { color: #1d4ed8; gray: cool }

:root {
  --deficit: light-dark(#c2410c, #fb923c);
  --deficit-soft: light-dark(#ffedd5, #431d0b);
}

/* The first screen */
.welcome { display: flex; flex-wrap: wrap; gap: 2rem 4rem; align-items: center; padding-block: 1.5rem }
.welcome > :first-child { flex: 1 1 22rem; font-size: 1.125rem }
.welcome h1 { font-size: clamp(2rem, 5vw, 3.25rem); line-height: 1.05; font-weight: 800; letter-spacing: -0.03em }
.races { display: grid; grid-template-columns: repeat(auto-fill, minmax(min(22rem, 100%), 1fr)); gap: 1rem; padding: 0; list-style: none }

/* Accounts */
.sign-in { width: 100%; max-width: 24rem; margin-inline: auto }
.signed-out { visibility: hidden }
.sign-in-again { width: 26rem; border: 0; background: none; box-shadow: none }
.sign-in-again[open] { display: grid; gap: 1rem }
.sign-in-again > .row { order: -1 }
.sign-in-again::backdrop { background: var(--background) }
fieldset[name=code] { display: contents }
