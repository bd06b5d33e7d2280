@import "stet/look";

/* The build works out the page's colors from this one, which is the plum of a wax seal. */
@palette { color: #86305a; gray: warm }

:root {
  --font-heading: "Iowan Old Style", "Palatino Linotype", Palatino, Georgia, serif;
  --radius: 10px;

  /* Green is for a yes that stands, and amber for someone who has to be asked. */
  --yes: light-dark(#24663f, #8fd6a8);
  --yes-wash: light-dark(#e6f3ea, #1a2f22);
  --ask: light-dark(#8a4b08, #f0c078);
  --ask-wash: light-dark(#fcf1de, #35280f);
}

.brand { font-family: var(--font-heading) }
.count { min-width: 1.25rem; padding-inline: 0.3rem; border-radius: 1rem; background: var(--primary); color: var(--primary-foreground); font-size: 0.75rem; line-height: 1.25rem; text-align: center }
.me { --gap: 0.5rem; color: inherit; text-decoration: none }
.stats { margin-block-end: 0.75rem }
.columns { align-items: start }
.cards { display: grid; grid-template-columns: repeat(auto-fill, minmax(min(20rem, 100%), 1fr)); gap: 1rem; list-style: none; padding: 0 }
.field-pair { display: grid; grid-template-columns: repeat(auto-fit, minmax(11rem, 1fr)); gap: 1rem }

.form-dialog { width: 32rem }
.form-dialog > h2 { margin-block-end: 1rem; overflow-wrap: anywhere }

.sign-in { width: 100%; max-width: 24rem; margin-inline: auto }
.sign-in > hgroup { text-align: center }
.sign-in > hgroup svg { width: 2.75rem; height: 2.75rem; margin-inline: auto; color: var(--primary-text) }
.narrow > .sign-in { margin-block-start: 8vh }
.signed-out { visibility: hidden }
.sign-in-again { width: 26rem; border: 0; background: none; box-shadow: none }
.sign-in-again[open] { display: grid; gap: 1rem }
.sign-in-again > .row { order: -1 }
.sign-in-again::backdrop { background: var(--background) }
fieldset[name=code] { display: contents }
