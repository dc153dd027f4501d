@import "stet/look";
@palette { color: #3aa7c9; gray: cool }

html, body { margin: 0; height: 100%; overflow: hidden; background: #01040f; }
canvas { position: fixed; inset: 0; width: 100%; height: 100%; touch-action: none; }

/* Words lie over the sea without getting in the way of a drag. */
.masthead, .gauge, .footer { position: fixed; color: white; pointer-events: none; user-select: none; }

.masthead { top: 0.9rem; left: 1.25rem; text-shadow: 0 0 3px rgb(5 15 45 / 0.5), 0 1px 10px rgb(5 15 45 / 0.75); }
.masthead h1 { margin: 0; font: italic 400 clamp(1.3rem, 4.2vh, 2.2rem) / 1.15 Georgia, serif; letter-spacing: 0.01em; }
/* The counts shrink rather than wrap, which would bring them down over the chicks. */
.masthead p { width: fit-content; margin: 0; font-size: min(0.85rem, 3.7vw); line-height: 1.3; white-space: nowrap; font-variant-numeric: tabular-nums; }

.gauge { inset: 0 0 0 auto; width: 4rem; }
.gauge span { position: absolute; right: 0; translate: 0 -50%; font-size: 0.72rem; white-space: nowrap; color: #8fb4cc; }
.gauge span::after { content: ""; display: inline-block; width: 0.6rem; margin-left: 0.4rem; vertical-align: middle; border-top: 1px solid; }

.footer { inset: auto 0.75rem 0.75rem; display: grid; justify-items: center; gap: 0.4rem; text-align: center; }
.footer p { margin: 0; font-size: 0.85rem; }
.hint { color: #9db9cf; }
.stranding { color: #ff9d8f; }

/* The sea is fitted above the hint, so that keeps its place while the key is shown there. */
.footer .hint, .footer .key { grid-area: 2 / 1; align-self: end; }
.unseen { visibility: hidden; }

/* picture/minds.stet has the same colors. */
.own-catch { --swatch: #6cf3bc; }
.neighbor { --swatch: #ffce50; }
.probe { --swatch: #c4a0ff; }
.spare { --swatch: #b3f3ff; }
.reserve { --swatch: #ff897c; }
.returning { --swatch: #5c7f8f; }
.chasing { --swatch: #9a8246; }
.descending { --swatch: #3d5a94; }

.key { display: flex; flex-wrap: wrap; justify-content: center; gap: 0 1rem; margin: 0; padding: 0; list-style: none; font-size: 0.85rem; color: #c5d8e6; }
.key li { margin: 0; }
.key li::before { content: ""; display: inline-block; width: 0.6em; height: 0.6em; margin-right: 0.4em; border-radius: 50%; background: var(--swatch); }

.panel { pointer-events: auto; border: 1px solid rgb(150 200 255 / 0.14); border-radius: 0.8rem; background: rgb(5 14 32 / 0.72); }
.toolbar { grid-row: 3; display: flex; gap: 0.1rem; padding: 0.2rem; }
.toolbar button[aria-pressed="true"] { background: rgb(110 200 240 / 0.25); }
/* Words that change are held open by an unseen copy of the longest, so that no button moves. */
.toolbar [data-room-for] { text-align: start; }
.toolbar [data-room-for]::after { content: attr(data-room-for); display: block; height: 0; visibility: hidden; }

/* The camera keeps the followed bird out of the slot, which has room for the card at its tallest. */
.card-slot { position: fixed; left: 1rem; bottom: 6.5rem; width: 22.5em; height: 17.3em; font-size: 0.85rem; pointer-events: none; }
.portrait { padding: 0.8em 1em; color: white; pointer-events: none; }
.portrait h2 { margin: 0; font: italic 400 1.6em Georgia, serif; }
.portrait p { margin: 0; }
.portrait .chick { color: #f3dfb4; }
.portrait .key { display: block; font-size: inherit; }
.portrait li { display: flex; align-items: center; }
.portrait b { margin-left: auto; font-weight: 400; font-variant-numeric: tabular-nums; }
.breath { display: flex; height: 0.6rem; margin: 0.6rem 0 0.5rem; overflow: hidden; border-radius: 0.3rem; background: rgb(255 255 255 / 0.1); }
.breath span { background: var(--swatch); }

.no-gpu { position: fixed; inset: 45% 1rem auto; text-align: center; color: white; }

dialog > * + * { margin-top: 0.8rem; }
dialog h2 { outline: none; }

@media (max-width: 760px) {
  .toolbar .wide-only { display: none; }
}

@media (max-width: 600px), (max-height: 480px) {
  .masthead { top: 0.4rem; }
  .card-slot { bottom: 9.25rem; height: 13.9em; font-size: 0.8rem; line-height: 1.2; }
  .portrait { padding-block: 0.4em; }
  .breath { margin-block: 0.3rem; }
  .portrait h2 { font-size: 1.4em; }
}

@media (max-height: 480px) {
  .footer .hint, .toolbar .wide-only { display: none; }
  .masthead p { font-size: 0.8rem; line-height: 1.2; }
  .card-slot { bottom: 5rem; }
}
