@import "stet/look";

/* Boxcar red, on the warm gray of ballast. */
@palette { color: #a8431f; gray: warm }

/* A note or a name can be one long word, such as a link. In a table, only a column with the class
   wrap breaks a word, so that marks and dates stay whole. */
body { overflow-wrap: anywhere }
table { overflow-wrap: normal }
td.wrap { min-width: 6.5rem; overflow-wrap: anywhere }

/* A yard is wide, so the screens get more of the window than usual. */
@media (min-width: 60rem) {
  .shell > main:not(.narrow) { max-width: 90rem; padding-inline: 2rem }
  .shell > header { padding-inline: max(2rem, 50% - 43rem) }
}

/* A main column with a panel beside it, which goes first on a narrow screen. */
.beside { display: grid; gap: 1.5rem; grid-template-columns: minmax(0, 1fr); align-items: start }
@media (min-width: 60rem) {
  .beside { grid-template-columns: minmax(0, 1fr) 22rem }
  .beside > .follows { position: sticky; top: 4.5rem }
}
@media (max-width: 59.99rem) {
  .beside > aside { order: -1 }
}

/* The top bar, whose links move to the bottom of a narrow screen */
.shell nav:empty { display: none }
.shell nav a { position: relative }
.account { display: flex; align-items: center; gap: 0.5rem; color: inherit; text-decoration: none }
.count {
  min-width: 1.25rem;
  padding-inline: 0.3rem;
  border-radius: 1rem;
  background: var(--primary);
  color: var(--primary-foreground);
  font-size: 0.75rem;
  font-weight: 600;
  line-height: 1.25rem;
  text-align: center;
}
.account .wide-only { max-width: 12rem; overflow: hidden; text-overflow: ellipsis; white-space: nowrap }
@media (48rem < width < 66rem) {
  .shell nav svg, .account .wide-only { display: none }
}
@media (max-width: 48rem) {
  .count { position: absolute; top: 0; left: calc(50% + 0.5rem) }
}
@media print {
  .screen-only, .shell > header { display: none }
}

/* Parts of screens */
.cards { display: grid; gap: 0.75rem; padding: 0; list-style: none }
.cards:empty { display: none }
.stats { margin-block-end: 1.5rem }
.month-switch strong { min-width: 8rem; text-align: center }
.link.moved { display: inline-flex; align-items: center; gap: 0.375rem }
.map-search { width: min(20rem, 100%) }
.pickable { display: block; border-radius: 0.375rem }
.pickable:hover { background: var(--muted) }

/* Forms */
.marks-field { display: grid; gap: 0.375rem }
.form-dialog { width: 26rem }
.form-dialog h2 { margin-block-end: 1rem }
.account-buttons { padding-block-start: 1rem; border-block-start: 1px solid var(--border) }

/* Signing in */
.sign-in { width: 100%; max-width: 24rem; margin-inline: auto }
.signed-out { visibility: hidden }
.sign-in-again { width: 26rem; border: 0; background: none; box-shadow: none }
.sign-in-again[open] { display: grid; gap: 1rem }
.sign-in-again > .row { order: -1 }
.sign-in-again::backdrop { background: var(--background) }
fieldset[name=code] { display: contents }
