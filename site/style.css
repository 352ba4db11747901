@import "stet/look";

/* Azurite blue, on the warm gray of stone. Green, amber and red are kept for what trials have shown. */
@palette { color: #27568c; gray: warm }

:root {
  --radius: 0.5rem;
  --proven: light-dark(#186a48, #6fd3a5);
  --untested: light-dark(#8a5a00, #eebf62);
  --failed: light-dark(#b3261e, #ff958c);
}

/* Each of these sets the color that badges, tiles and borders take. */
.is-proven, .ended-worked { --tone: var(--proven) }
.is-expired, .is-retired { --tone: var(--muted-foreground) }
.is-untested { --tone: var(--untested) }
.is-failed, .ended-failed { --tone: var(--failed) }
.badge[class*="is-"] { color: var(--tone); background: color-mix(in srgb, var(--tone) 13%, transparent) }
.past-failures { display: inline-block; margin-inline-start: 0.25rem; color: var(--failed) }
.health { display: inline-flex; flex-wrap: wrap; gap: 0.375rem }
.lapse { color: var(--muted-foreground) }
.lapse span { display: inline-block }
.lapse.soon { color: var(--untested); font-weight: 500 }

h1, dialog :is(h2, p) { overflow-wrap: anywhere }
.effect p { margin: 0 }
small.below { display: block; color: var(--muted-foreground); font-weight: normal }
.choices { display: grid; grid-template-columns: repeat(auto-fill, minmax(11rem, 1fr)); gap: 0.5rem 1rem }
.list > li { column-gap: 0.75rem }
.me { display: flex; align-items: center; gap: 0.5rem; color: inherit; text-decoration: none }

.two-columns { display: grid; grid-template-columns: minmax(0, 3fr) minmax(0, 2fr); gap: 2.5rem; align-items: start; margin-top: 2rem }
.two-columns :is(section, .card) > * { margin-block: 0 }
.two-columns section, .two-columns > div { display: grid; grid-template-columns: minmax(0, 1fr); gap: 0.75rem }
@media (max-width: 60rem) { .two-columns { grid-template-columns: minmax(0, 1fr) } }

/* A backup and its trials. */
.facts { display: flex; flex-wrap: wrap; gap: 1rem 3rem; padding-block: 1rem; border-block: 1px solid var(--border) }
.facts > div { display: grid; gap: 0.25rem; align-content: start }
.facts dt { color: var(--muted-foreground) }
.facts dd { display: flex; flex-wrap: wrap; align-items: center; gap: 0.25rem; margin: 0; overflow-wrap: anywhere }
.history { display: grid; gap: 1.25rem; margin: 0; padding: 0; list-style: none }
.history > li > * { margin: 0 }
.history > li { display: grid; gap: 0.375rem; margin: 0; padding-inline-start: 1rem; border-inline-start: 3px solid var(--tone) }
.history > .withdrawn { --tone: var(--border) }
.withdrawn .summary strong { color: var(--muted-foreground); text-decoration: line-through }
.amendment { padding: 0.5rem 0.75rem; border-radius: var(--radius); background: var(--muted); overflow-wrap: anywhere }
.amendment p { margin: 0 }
.notes { white-space: pre-wrap; overflow-wrap: anywhere }
.outcomes { display: grid; grid-template-columns: 1fr 1fr; gap: 0.75rem }
.outcomes label { padding: 0.75rem; border: 1px solid var(--border); border-radius: var(--radius) }
.outcomes label:has(:checked) { border-color: var(--tone); background: color-mix(in srgb, var(--tone) 10%, transparent) }

/* An application. */
.chance, .restore-set { padding: 0.875rem 1rem }
.chance { display: grid; gap: 0.25rem }
.restore-set { border-radius: var(--radius); background: color-mix(in srgb, var(--proven) 10%, var(--background)) }
.copies { margin: 0.25rem 0 0; padding: 0; list-style: none }
.copies li { display: flex; justify-content: space-between; gap: 1rem; margin: 0; padding-block: 0.375rem; border-top: 1px solid var(--border) }
.copies strong { flex: none; max-width: 55%; font-weight: 500 }
.last-day { display: inline-block; color: var(--muted-foreground) }
.copies span { text-align: end; overflow-wrap: anywhere }

.two-columns > .sections { gap: 2rem }
.day-log th { white-space: normal; vertical-align: bottom }
.day-log :is(tr, td) { height: auto }
.day-log td { padding-block: 3px; border-color: transparent }
.day-log td:not(.tile-cell) { width: 1% }
.day-log .tile-cell { width: 6rem; padding-inline: 3px }
.day-log th:not(:first-child, :last-child) { padding-inline: 3px; text-align: center }
.day-log tr:has(.recovery-day) { --row-background: color-mix(in srgb, var(--proven) 14%, var(--background)) }
.weekday { display: inline-block; width: 2.25em; color: var(--muted-foreground) }
.verdict { color: var(--tone, var(--muted-foreground)) }
.tile {
  display: grid; place-items: center; min-width: 2.5rem; height: 1.875rem; border-radius: 0.25rem;
  color: var(--tone); background: color-mix(in srgb, var(--tone) 18%, var(--background));
}
.tile.is-proven, .tile.is-failed { color: var(--background); background: var(--tone) }
.tile.is-missing { background: repeating-linear-gradient(135deg, var(--border) 0 1px, transparent 1px 6px) }
.tile.flagged { position: relative }
.tile.flagged::after {
  content: ""; position: absolute; inset: -3px -3px auto auto; width: 0.8rem; height: 0.8rem;
  border: 2px solid var(--background); border-radius: 50%; background: var(--failed);
}
a.tile:hover { outline: 2px solid var(--foreground) }
@media (max-width: 40rem) {
  .day-log th:not(:first-child, :last-child) > * { max-height: 6rem; margin-inline: auto; writing-mode: vertical-rl; rotate: 180deg }
  .day-log .tile { min-width: 1.5rem }
  .weekday { display: none }
  .stats dt + dd { font-size: 1.375rem }
}
.legend { display: flex; flex-wrap: wrap; gap: 0.5rem 1.25rem; color: var(--muted-foreground) }
.legend > span { display: flex; align-items: center; gap: 0.375rem }
.legend .tile { min-width: 1.25rem; height: 1.25rem }

/* The overview. */
.application { position: relative; display: grid; gap: 0.75rem; padding: 1rem 1.25rem }
.application:hover { border-color: var(--primary) }
.application > .row { justify-content: space-between }
.application h3 { font-size: 1.0625rem; overflow-wrap: anywhere }
.application h3 a { color: inherit; text-decoration: none }
.application h3 a::after { content: ""; position: absolute; inset: 0 }
.application dl { display: grid; grid-template-columns: 3fr 2fr 2fr; gap: 0.75rem }
.application dt { color: var(--muted-foreground) }
.application dd { margin: 0; font-size: 1.125rem; font-weight: 600 }
.strip { position: relative; display: grid; grid-auto-flow: column; grid-auto-columns: minmax(0, 1fr); gap: 3px; text-align: center }
.strip .tile { min-width: 0; height: 1.5rem }
.strip small { color: var(--muted-foreground) }
.test-next li > div { flex: 1; min-width: 0 }
.test-next small { white-space: normal; overflow-wrap: anywhere }
.test-next .past-failures { display: block; margin: 0 }
.first-steps { display: grid; grid-template-columns: repeat(auto-fit, minmax(15rem, 1fr)); gap: 1rem; padding: 0; list-style: none }
.first-steps li { display: grid; align-content: start; gap: 0.5rem; margin: 0 }
.first-steps li > * { margin: 0 }
.first-steps svg { width: 1.75rem; height: 1.75rem; color: var(--primary-text) }

/* People. A row's buttons go below its words, sooner than squeeze them. */
.people > li { flex-wrap: wrap }
.people > li > div { flex: 1 1 calc(100% - 4rem); min-width: 0; overflow-wrap: anywhere }
.people small { white-space: normal }

/* Signing in. The panel beside the form ends in beds of rock. */
.lobby { display: grid; grid-template-columns: 1fr 1fr; min-height: 100dvh }
.lobby > aside {
  display: grid; align-content: center; gap: 1rem; padding: 3rem 4rem 30vh; color: #f6f1e7;
  background: linear-gradient(172deg, #1b3557 0 62%, #35597f 62.1% 67%, #d9b679 67.1% 69%,
    #a9622f 69.1% 77%, #2f8567 77.1% 78.5%, #7d4328 78.6% 88%, #43302a 88.1%);
}
.lobby > aside p { max-width: 28rem; margin: 0 }
.lobby-name { display: flex; align-items: center; gap: 0.5rem; font-weight: 600 }
.lobby-motto { font-size: 2.5rem; font-weight: 700; line-height: 1.1 }
.lobby > main { place-self: center; width: 100%; max-width: 27rem; padding: 1.5rem }
@media (max-width: 48rem) {
  .lobby { grid-template: auto 1fr / 1fr }
  .lobby > aside { padding: 2rem 1.5rem 8rem }
  .lobby-motto { font-size: 1.75rem }
  .lobby > main { align-self: start }
}

.sign-in { width: 100%; max-width: 24rem; margin-inline: auto }
.signed-out { visibility: hidden }
.sign-in-again { width: 26rem; border: 0; background: none; box-shadow: none }
.sign-in-again[open] { display: grid; gap: 1rem }
.sign-in-again > .row { order: -1 }
.sign-in-again::backdrop { background: var(--background) }
