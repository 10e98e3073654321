@import "stet/look";

/* Night blue, with the look's amber kept for whatever is still unchecked. */
@palette { color: #3d4db7 }

:root { --font-heading: Charter, "Bitstream Charter", "Iowan Old Style", Georgia, serif }

.brand svg { color: #ffd37a }
.patrol-count { padding-inline: .4rem; background: var(--warning-soft); color: var(--warning) }
.account-link { display: flex; align-items: center; gap: .5rem; color: inherit; text-decoration: none }
main.reading { max-width: 54rem }
main.reading form { max-width: none }

.sign-in { width: 100%; max-width: 24rem; margin-inline: auto }
.sign-in hgroup svg { width: 2.5rem; height: 2.5rem; color: var(--warning-mark) }
main > .sign-in { margin-top: 10vh }
.signed-out { visibility: hidden }
.sign-in-again { width: 26rem; border: 0; background: none; box-shadow: none }
.sign-in-again[open] { display: grid; gap: 1rem }
.sign-in-again > .row { order: -1 }
.sign-in-again::backdrop { background: var(--background) }
fieldset[name=code] { display: contents }

/* A post, in a thread or on the patrol. */
.post { display: grid; grid-template-columns: minmax(0, 1fr); gap: .6rem; padding: 1rem 1.1rem; scroll-margin-top: 5rem }
.post > :is(header, footer) { display: flex; flex-wrap: wrap; align-items: center; gap: .25rem .5rem; margin: 0 }
.post > footer:empty { display: none }
.post > footer { margin: -.35rem -.5rem -.5rem }
.post.is-waiting { border-inline-start: 3px solid var(--warning-mark) }
.post:is(.is-hidden, .is-stale) { border-style: dashed; background: var(--muted); color: var(--muted-foreground); box-shadow: none }
.hidden-notice { font-style: italic }
.post-number { margin-inline-start: auto; color: var(--muted-foreground); font-size: .85rem; text-decoration: none }
.post-body { display: grid; gap: .7rem; font-size: 1rem; line-height: 1.55; white-space: pre-wrap }
.post-body > * { margin: 0 }
.post-body.run-together { display: flex; flex-wrap: wrap; align-items: baseline }
.post-body blockquote { padding: .3rem .8rem; border-inline-start: 3px solid var(--accent); background: var(--muted) }
.remark { flex: 1; padding-inline: .5rem }
.changes { font-size: 1rem }
.wording { display: grid; grid-template-columns: inherit; gap: inherit }
.report { display: grid; grid-template-columns: inherit; gap: .35rem; padding: .6rem .75rem; border-radius: var(--radius); background: var(--muted); overflow-wrap: anywhere }
.report > .row { --gap: .25rem .5rem }
.report p { margin: 0; white-space: pre-wrap }
.report .note { white-space: pre-line }
.report blockquote { margin: 0; padding: .3rem .8rem; background: var(--background); color: inherit }
.to-dismiss { display: block; color: var(--foreground) }
#run { --gap: .8rem; scroll-margin-top: 6rem }
#run-status { position: sticky; top: 3.25rem; z-index: 1; margin: -.4rem -.25rem; padding: .4rem .25rem; background: var(--background); font-size: .85rem }
h1, .author, .post-title, .post-body { overflow-wrap: anywhere }
textarea { min-height: 7rem; max-height: 200lh }

/* A run's 200 reported wordings can take too long to lay out, so long ones wait until they're near
   the window. A post's last report never does, since that has the end that a press waits for. */
.report:has(+ .report) .is-long { content-visibility: auto; contain-intrinsic-block-size: auto 100vh }

/* A wording's letters are in the thread's order wherever it's drawn, and a title is one line. */
.changes [dir] { direction: ltr }
.changes del { unicode-bidi: isolate }
.changes h4, .report strong { white-space: normal }

/* A member's stacked accents would otherwise cover whatever is above them. */
h1, .author, .post-title, .post-body > *, .changes :is(div, p), .remark, .reporter, .report p, .queued-title, .list :is(div, small) { clip-path: inset(-.4em) }

/* On a phone a person is a card, where an address needs a line to itself. So labels go above. */
@media (width < 30rem) {
  .people td { padding-inline-start: 0 }
  .people td::before { position: static; float: none; display: block; margin: 0 }
  .people .half-cell { flex: 1 1 40% }
}
.email-cell { flex-basis: 100% }
.report-figures { white-space: normal }
.report-figures > span { white-space: nowrap }

/* The backlog. */
.stats { grid-template-columns: repeat(3, minmax(0, 1fr)) }
.stats > div { display: grid; align-content: space-between }
.stats dd { font-size: clamp(1.3rem, 5vw, 1.9rem) }
.count-chart { color: light-dark(#e39b1b, #e8ad45) }
.wait-chart { color: var(--chart-1) }
.hour-slider { display: grid; gap: .35rem; margin-inline-start: 3.1rem }
.hour-slider input { width: 100%; max-width: none }
