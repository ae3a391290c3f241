@import "stet/look";

/* The build works out the page's colors from this one, which is the blue of a fountain pen. */
@palette { color: #27447c; gray: warm }

:root {
  --font-serif: Charter, "Bitstream Charter", "Iowan Old Style", Georgia, "Liberation Serif", serif;
  --font-heading: var(--font-serif);
}

.wordmark { display: flex; align-items: center; gap: .5rem; font: 700 1.2rem var(--font-serif); color: var(--primary-text) }
.account-link { display: flex; align-items: center; gap: .5rem; color: inherit; text-decoration: none }
.subject { display: grid; overflow-wrap: anywhere }
.subject > * { margin-block: 0 }
.subject > :first-child { font-weight: 600 }
.stats { margin-bottom: 2rem }
.short-form { max-width: 28rem }

/* The words of a contract are set as they would be on paper, to tell them from the app's own. */
.wording { max-width: none; font: 1.0625rem/1.6 var(--font-serif); overflow-wrap: anywhere }

.caption { font-size: .75rem; font-weight: 600; letter-spacing: .04em; text-transform: uppercase; color: var(--muted-foreground) }
.note { white-space: pre-line; overflow-wrap: anywhere }

/* The customer's words are amber, since green would suggest that they're fine. */
.prose-diff ins { background: color-mix(in oklab, #f5b301 32%, transparent); color: var(--foreground); text-decoration-color: var(--warning) }
.prose-diff del { background: var(--destructive-soft); text-decoration-thickness: 1px }

.prose-toolbar { font-family: var(--font-sans) }

/* A single clause needs no count of changed paragraphs. */
.redline .prose-toolbar { display: none }

.is-standard { --standing: var(--success-mark) }
.is-accepted { --standing: var(--primary-text) }
.is-waiting { --standing: var(--warning-mark) }
.is-refused { --standing: var(--destructive) }

/* Signing in */
.welcome { display: grid; grid-template-columns: repeat(auto-fit, minmax(min(20rem, 100%), 1fr)); gap: 3rem; place-content: center; align-items: center; max-width: 60rem; min-height: 100dvh; margin-inline: auto; padding: 1.5rem }
.welcome h1 { font-size: 2.4rem; line-height: 1.15 }
.specimen { padding-inline-start: 1rem; border-inline-start: 3px solid var(--border) }
.specimen del { color: var(--destructive) }
.specimen ins { margin-inline-start: .25em; color: var(--warning) }
.sign-in { width: 100%; max-width: 24rem; margin-inline: auto }
.signed-out { visibility: hidden }
.sign-in-again { width: 26rem; border: 0; background: none; box-shadow: none }
.sign-in-again[open] { display: grid; gap: 1rem }
.sign-in-again > .row { order: -1 }
.sign-in-again::backdrop { background: var(--background) }
fieldset[name=code] { display: contents }

dialog.roomy { width: 46rem; max-width: calc(100vw - 2rem) }
