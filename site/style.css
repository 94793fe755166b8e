@import "stet/look";

@palette { color: #c7351f; gray: warm }

:root { --font-heading: "Iowan Old Style", "Palatino Linotype", Palatino, Georgia, "Liberation Serif", serif; --radius: 0.625rem; --font-size: 0.9375rem }

h2 { font: 700 1.3rem / 1.25 var(--font-heading) }

/* A dark green panel, ruled like panes of glass. */
.glasshouse {
  color: #f4f1e4;
  background:
    linear-gradient(90deg, #ffffff0d 2px, transparent 0) 0 0 / 7rem 100%,
    radial-gradient(90% 130% at 75% 0%, #35684a, #17382a);
}

/* A dialog is drawn next to its button, and would otherwise take on that place's alignment. */
dialog.in-place { margin: auto; text-align: start }

form > p { margin: 0 }
.waiting-count { margin-inline-start: 0.4em; padding: 0.05em 0.5em; border-radius: 1em; background: var(--primary); color: var(--primary-foreground); font-size: 0.85em; font-weight: 700 }
.marks { display: inline-flex; flex-wrap: wrap; gap: 0.25rem 0.5rem; align-items: center }
tr:has(.is-you) { --row-background: color-mix(in oklab, var(--primary) 7%, var(--background)) }

/* Prize cards print alone. With no margin, the browser has no room for its own header and footer. */
@page prize-card { margin: 0 }

@media print {
  :root:has(.sheets) { page: prize-card }
  .shell:has(.sheets) { display: block }
  .shell:has(.sheets) > header { display: none }
}

.sign-in { width: 100%; max-width: 24rem; margin-inline: auto }
.signed-out { visibility: hidden }
.sign-in-again { width: 26rem; border: 0; background: none; box-shadow: none }
.sign-in-again[open] { display: grid; gap: 1rem }
.sign-in-again > .row { order: -1 }
.sign-in-again::backdrop { background: var(--background) }
main.narrow > form.card { max-width: none }
main.alone { padding-block: 4rem }
fieldset[name=code] { display: contents }
