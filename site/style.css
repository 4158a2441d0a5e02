@import "stet/look";

/* The build works out the page's colors from this one. */
@palette { color: #4338ca }

:root { --radius: 0.75rem; --font-size: 1rem }

body, .shell { background: var(--sidebar) }
h1, h2, h3 { overflow-wrap: anywhere }
.alert { max-width: none }
.short-form { max-width: 28rem }
.account-link { display: flex; align-items: center; gap: 0.5rem; color: inherit; text-decoration: none }

.sign-in { width: 100%; max-width: 24rem; margin-inline: auto }
.signed-out { visibility: hidden }
.sign-in-again { width: 26rem; border: 0; background: none; box-shadow: none }
.sign-in-again[open] { display: grid; gap: 1rem }
.sign-in-again > .row { order: -1 }
.sign-in-again::backdrop { background: var(--background) }
fieldset[name=code] { display: contents }

.notice { display: grid; justify-items: center; gap: 0.75rem; padding: 2.5rem 1.5rem; text-align: center }
.notice > :not(dialog) { margin: 0 }
.notice > p { max-width: 34rem; color: var(--muted-foreground); text-wrap: balance }
.notice dialog { text-align: start }
.notice-icon { display: grid; place-items: center; width: 3.5rem; height: 3.5rem; border-radius: 50%; background: var(--selected); color: var(--primary-text) }
.notice-icon svg { width: 1.75rem; height: 1.75rem }

.back { display: inline-flex; align-items: center; gap: 0.35rem; color: var(--muted-foreground); text-decoration: none; overflow-wrap: anywhere }
.back svg { flex: none }
.back:hover { color: var(--foreground) }
.note { padding-inline-start: 1rem; border-inline-start: 3px solid var(--ring); color: inherit; font-style: italic; white-space: pre-line; overflow-wrap: anywhere }
.questions { overflow-wrap: anywhere }
.survey-rows { display: grid; gap: 0.75rem; padding: 0; list-style: none }
.survey-rows:empty { display: none }
.suggestions [role=menuitem] { height: auto; padding-block: 0.4rem; text-align: start; white-space: normal }

/* Each of a die's instructions has one color, wherever it's shown. */
.face-yes { --face-ink: light-dark(#9a3412, #fdba74); --face-tint: light-dark(#ffedd5, #3d2413) }
.face-no { --face-ink: light-dark(#115e59, #5eead4); --face-tint: light-dark(#d7f5ef, #12332f) }
.face-truth { --face-ink: var(--primary-text); --face-tint: var(--selected) }
