@import "stet/look";

/* The build works out the page's colors from this one. */
@palette { color: #1f4e79; gray: warm }

:root {
  --font-heading: "Iowan Old Style", Charter, Georgia, "Noto Serif", serif;
  --radius: 0.5rem;
}

/* Signing in */
.welcome { display: grid; grid-template-columns: repeat(auto-fit, minmax(min(20rem, 100%), 1fr)); gap: 3rem; place-content: center; align-items: center; min-height: 100dvh; max-width: 58rem; margin-inline: auto; padding: 1.5rem }
.welcome h1 { font-size: 2.6rem; line-height: 1.1 }
.welcome h1 + p { font-size: 1.1rem; color: var(--muted-foreground) }
.welcome .brand { display: flex; align-items: center; gap: 0.5rem; font-weight: 600; color: var(--primary-text) }
.sign-in { width: 100%; max-width: 24rem; margin-inline: auto }
.signed-out { visibility: hidden }
.sign-in-again { width: 26rem; border: 0; background: none; box-shadow: none }
.sign-in-again[open] { display: grid; gap: 1rem }
.sign-in-again > .row { order: -1 }
.sign-in-again::backdrop { background: var(--background) }
fieldset[name=code] { display: contents }

/* The frame */
.whoami { flex-wrap: nowrap; justify-content: space-between }
.whoami a { display: flex; align-items: center; gap: 0.5rem; min-width: 0; color: inherit; text-decoration: none }
.with-aside { display: grid; gap: 2.5rem; grid-template-columns: minmax(0, 1fr); align-items: start }
@media (min-width: 70rem) { .with-aside { grid-template-columns: minmax(0, 2fr) minmax(0, 1fr) } }
.pair { display: grid; grid-template-columns: 1fr 1fr; gap: 1rem; align-items: start }
.rules { display: grid; gap: 0.75rem; padding-inline-start: 1.25rem }
.back + header { margin-top: 0 }
.back { display: flex; width: fit-content; align-items: center; margin-bottom: 0.25rem; font-size: 0.875rem; text-decoration: none }
.inline-form { max-width: none; display: flex; flex-wrap: wrap; gap: 0.75rem; align-items: start }
.inline-form > :first-child { flex: 1 1 10rem }
.inline-form > button { margin-top: 1.65rem }
.inline-form button + button { margin-inline-start: 0.5rem }
.inline-form > .form-error { flex-basis: 100% }
.short-form { max-width: 28rem }

/* Topics. Green and amber are left for the minutes that count. */
.tint-1 { --tint: #2f7fc1 }
.tint-2 { --tint: #a8653a }
.tint-3 { --tint: #8360c3 }
.tint-4 { --tint: #c9527f }
.tint-5 { --tint: #2497a8 }
.tint-6 { --tint: #5f6f94 }
.tint-7 { --tint: #cc5543 }
.tint-8 { --tint: #4f56c9 }
.topics { display: flex; flex-wrap: wrap; gap: 0.25rem 1.25rem }
.topic { display: inline-flex; align-items: baseline; gap: 0.45em }
.topic::before { content: ""; flex: none; width: 0.65em; height: 0.65em; border-radius: 2px; background: var(--tint) }

/* A log, or a claim's history */
.history { display: grid; gap: 0.9rem; padding: 0; list-style: none }
.history li { padding-inline-start: 0.9rem; border-inline-start: 2px solid var(--border) }
.history p { margin: 0 }
.history small { color: var(--muted-foreground) }
.history blockquote { margin: 0.15rem 0; padding: 0; border: 0; font-style: italic; color: inherit }
blockquote { white-space: pre-line; overflow-wrap: anywhere }

/* The timeline */
.timeline { --names: 11.5rem; --ends: 0rem; display: grid; padding-inline-end: 1rem; print-color-adjust: exact }
.axis { position: relative; height: 1.5rem; margin-inline: var(--names) var(--ends); font-size: 0.75rem; font-variant-numeric: tabular-nums; color: var(--muted-foreground) }
.axis span { position: absolute; translate: -50% }
.axis.crowded span:nth-child(even) { display: none }
.lane { display: grid; grid-template-columns: var(--names) 1fr var(--ends) }
.timeline.with-ends { --ends: 13rem; padding-inline-end: 0 }
.with-ends .track { min-height: 3rem }
.lane-end { display: flex; flex-wrap: wrap; gap: 0.25rem; align-items: center; align-content: center; justify-content: end }
.lane-end a { text-decoration: none }
.lane-name { display: grid; align-content: center; justify-items: start; padding: 0.25rem 0.75rem 0.25rem 0; font-size: 0.875rem; line-height: 1.25; overflow-wrap: anywhere }
.lane-name small, .unfunded .lane-name { color: var(--muted-foreground) }
.track { position: relative; min-height: 2.25rem; border-inline-end: 1px solid var(--border); background: linear-gradient(to right, var(--border) 1px, transparent 1px) 0 0 / calc(100% / var(--hours)) 100% }
.bar { position: absolute; top: 50%; translate: 0 -50%; height: 1.25rem; min-width: 2px; border-radius: 3px; background: var(--tint) }
.bar.together { height: 0.55rem; margin-top: calc(var(--row) * 0.7rem - 0.35rem) }
.bar.faint { opacity: 0.25 }
.legend { display: flex; flex-wrap: wrap; gap: 0.25rem 1.25rem; font-size: 0.8125rem; color: var(--muted-foreground) }

/* What became of a minute. Each mark has a pattern or a shade of its own, as well as a color. */
.mark-heard { background: light-dark(#23805a, #3fae7f) }
.mark-wait { background: light-dark(#e9a820, #e3b04b) }
.mark-long_wait { background: repeating-linear-gradient(135deg, light-dark(#b3ada5, #6d6861) 0 2px, light-dark(#eeebe7, #34312d) 2px 6px) }
.mark-outside { background: light-dark(#d9d5cf, #4a4641) }
.mark-already_counted { background: repeating-linear-gradient(45deg, light-dark(#23805a, #3fae7f) 0 2px, light-dark(#e3f1ea, #22352c) 2px 6px) }
.bar[class*="mark-"] { height: 1.5rem; border-radius: 0 }
.attendee .track { min-height: 2.9rem }
.lane:not(.attendee) + .attendee { border-top: 1px solid var(--border) }
.mark { display: inline-flex; align-items: center; gap: 0.45em }
.swatch { flex: none; width: 0.9em; height: 0.9em; border-radius: 2px; print-color-adjust: exact }
.breakdown table { table-layout: fixed; width: 100%; min-width: 0 }
.breakdown th:first-child { width: 6.75rem }
.breakdown th:nth-child(n + 3) { width: 4.5rem }
.breakdown :is(td, th) { min-width: 0 }
.stats + .card { margin-top: 0.75rem }
h1 .badge { vertical-align: middle; letter-spacing: normal; font-family: var(--font-sans) }
.flag { flex-wrap: wrap; align-items: start }
.flag > button { align-self: center; background: var(--card); border: 1px solid var(--border) }
.flag > div { flex: 1 1 16rem }
.flag ul { margin-top: 0.35rem; padding-inline-start: 1.1rem; font-weight: 500 }
.alert blockquote { margin: 0; padding: 0; border: 0; color: inherit }

/* The overviews */
.list .figure { flex: none; min-width: 6rem; text-align: end; font-variant-numeric: tabular-nums }
.list small { white-space: normal }
.steps { display: grid; gap: 0.75rem; padding: 0; list-style: none }
.steps li { display: flex; gap: 0.6rem; align-items: center }
.steps .done, .steps .done a { color: var(--muted-foreground) }

/* Writing a claim */
.claim-form { max-width: none }
.lines { display: grid; gap: 0.75rem; max-width: 44rem }
.lines > legend { margin-bottom: 0.25rem; font-size: 1rem; font-weight: 600 }
.claim-form textarea { max-width: 44rem }
.estimate { color: var(--muted-foreground) }
.estimate strong { font-size: 1.25rem; color: var(--foreground) }

/* Accepting a day's claims together */
.batch { width: 50rem }
.batch form { max-width: none; grid-template-columns: minmax(0, 1fr) }
.batch :is(h3, p, ul) { max-width: none; margin-block: 0 }
.batch td small { display: block; color: var(--muted-foreground) }
.batch td :is(blockquote, p) { margin: 0.25rem 0; font-weight: normal }
.batch td blockquote { padding: 0 0.6rem; border-inline-start: 2px solid var(--warning); font-style: italic; color: inherit }
.batch .total { text-align: end }

/* Payments */
.stats + .money { margin-top: 0.75rem }
.items { display: grid; gap: 0.25rem; grid-template-columns: minmax(0, 1fr) }
.items + .items { margin-top: 2rem }
.items h3 { flex: 1; margin: 0; overflow-wrap: anywhere }
.items strong { font-variant-numeric: tabular-nums }
.items table { table-layout: fixed; width: 100%; min-width: 0 }
.items :is(td, th) { min-width: 0; white-space: normal; overflow-wrap: anywhere }
.items th:first-child { width: 30% }
.items th:last-child { width: 7.5rem }

@media print { .actions, .back { display: none } }

/* On a phone */
@media (max-width: 40rem) {
  .timeline, .timeline.with-ends { --names: 0rem; --ends: 0rem; padding-inline: 0.75rem }
  .axis span:nth-child(even) { display: none }
  .lane { grid-template-columns: 1fr auto }
  .track { grid-area: 2 / 1 / 3 / 3 }
  .with-ends .lane-name { display: grid; gap: 0; padding-top: 0.9rem }
  .inline-form > :first-child { flex-basis: 100% }
  .breakdown :is(td, th) { padding-inline: 0.2rem; font-size: 0.8125rem }
  .breakdown th:first-child { width: 5.5rem }
  .breakdown th:nth-child(n + 3) { width: 3.4rem }
  .lane-name { display: flex; gap: 0.5rem; align-items: baseline; padding-block: 0.5rem 0.15rem }
  .timeline .track { min-height: 1.75rem }
}
