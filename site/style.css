@import "stet/look";

/* Boxcar red, on the warm gray of ballast. */
@palette { color: #a8431f; gray: warm }

.account { display: flex; align-items: center; gap: 0.5rem; color: inherit; text-decoration: none }
.form-dialog { width: 26rem }
.form-dialog h2 { margin-block-end: 1rem }
.account-buttons { padding-block-start: 1rem; border-block-start: 1px solid var(--border) }

/* Signing in */
.sign-in { width: 100%; max-width: 24rem; margin-inline: auto }
.signed-out { visibility: hidden }
.sign-in-again { width: 26rem; border: 0; background: none; box-shadow: none }
.sign-in-again[open] { display: grid; gap: 1rem }
.sign-in-again > .row { order: -1 }
.sign-in-again::backdrop { background: var(--background) }
fieldset[name=code] { display: contents }
