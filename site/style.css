@import "stet/look";

/* The build works out the page's colors from this one, which is the plum of a wax seal. */
@palette { color: #86305a; gray: warm }

:root {
  --font-heading: "Iowan Old Style", "Palatino Linotype", Palatino, Georgia, serif;
  --radius: 10px;

  /* Green is for a yes that stands, amber for someone who has to be asked, and red for a no. */
  --yes: light-dark(#24663f, #8fd6a8);
  --yes-wash: light-dark(#e6f3ea, #1a2f22);
  --ask: light-dark(#8a4b08, #f0c078);
  --ask-wash: light-dark(#fcf1de, #35280f);
  --no: light-dark(#a3241c, #f5a9a2);
  --no-wash: light-dark(#fcebe9, #3a1c1a);
}

h2, h3 { font-family: var(--font-heading) }
h2 { font-size: 1.4rem }
.flow section { border-block-start: 1px solid var(--border) }

.brand { font-family: var(--font-heading) }
.count { min-width: 1.25rem; padding-inline: 0.3rem; border-radius: 1rem; background: var(--primary); color: var(--primary-foreground); font-size: 0.75rem; line-height: 1.25rem; text-align: center }
.me { --gap: 0.5rem; color: inherit; text-decoration: none }
.stats { grid-template-columns: repeat(4, 1fr); margin-block-end: 0.75rem }
.columns { align-items: start }
.cards { display: grid; grid-template-columns: repeat(auto-fill, minmax(min(22rem, 100%), 1fr)); gap: 1rem; list-style: none; padding: 0 }
.field-pair { display: grid; grid-template-columns: repeat(auto-fit, minmax(11rem, 1fr)); gap: 1rem }

/* There's no room for the user's name beside a director's links. */
@media (max-width: 64rem) {
  .my-name { display: none }
}

/* The look moves the nav to the bottom at this width. */
@media (max-width: 48rem) {
  nav a { position: relative }
  .count { position: absolute; inset-block-start: 0.1rem; inset-inline-start: calc(50% + 0.4rem) }
  .stats { grid-template-columns: repeat(2, 1fr) }
}

.topic-boxes { --gap: 0.5rem 1.5rem }
.team > li { gap: 0.75rem }

.form-dialog { width: 32rem }
.form-dialog > h2 { margin-block-end: 1rem; overflow-wrap: anywhere }

.sign-in { width: 100%; max-width: 24rem; margin-inline: auto }
.sign-in > hgroup { text-align: center }
.sign-in > hgroup svg { width: 2.75rem; height: 2.75rem; margin-inline: auto; color: var(--primary-text) }
.narrow > .sign-in { margin-block-start: 8vh }
.signed-out { visibility: hidden }
.sign-in-again { width: 26rem; border: 0; background: none; box-shadow: none }
.sign-in-again[open] { display: grid; gap: 1rem }
.sign-in-again > .row { order: -1 }
.sign-in-again::backdrop { background: var(--background) }
