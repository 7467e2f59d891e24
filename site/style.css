@import "stet/look";

/* The build works out the page's colors from this one. */
@palette { color: #1f4e79; gray: warm }

:root {
  --font-heading: "Iowan Old Style", Charter, Georgia, "Noto Serif", serif;
  --radius: 0.5rem;
}

/* Signing in */
.welcome { display: grid; grid-template-columns: repeat(auto-fit, minmax(min(20rem, 100%), 1fr)); gap: 3rem; place-content: center; align-items: center; min-height: 100dvh; max-width: 58rem; margin-inline: auto; padding: 1.5rem }
.welcome h1 { font-size: 2.6rem; line-height: 1.1 }
.welcome h1 + p { font-size: 1.1rem; color: var(--muted-foreground) }
.welcome .brand { display: flex; align-items: center; gap: 0.5rem; font-weight: 600; color: var(--primary-text) }
.sign-in { width: 100%; max-width: 24rem; margin-inline: auto }
.signed-out { visibility: hidden }
.sign-in-again { width: 26rem; border: 0; background: none; box-shadow: none }
.sign-in-again[open] { display: grid; gap: 1rem }
.sign-in-again > .row { order: -1 }
.sign-in-again::backdrop { background: var(--background) }
fieldset[name=code] { display: contents }

/* The frame */
.whoami { flex-wrap: nowrap; justify-content: space-between }
.whoami a { display: flex; align-items: center; gap: 0.5rem; min-width: 0; color: inherit; text-decoration: none }
.pair { display: grid; grid-template-columns: 1fr 1fr; gap: 1rem; align-items: start }
.rules { display: grid; gap: 0.75rem; padding-inline-start: 1.25rem }
.short-form { max-width: 28rem }

/* Topics. Green and amber are left for the minutes that count. */
.tint-1 { --tint: #2f7fc1 }
.tint-2 { --tint: #a8653a }
.tint-3 { --tint: #8360c3 }
.tint-4 { --tint: #c9527f }
.tint-5 { --tint: #2497a8 }
.tint-6 { --tint: #5f6f94 }
.tint-7 { --tint: #cc5543 }
.tint-8 { --tint: #4f56c9 }
.topic { display: inline-flex; align-items: baseline; gap: 0.45em }
.topic::before { content: ""; flex: none; width: 0.65em; height: 0.65em; border-radius: 2px; background: var(--tint) }
