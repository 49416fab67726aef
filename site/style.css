@import "stet/look";

/* Sun and rain carry the meaning, so the rest of the page is ink on warm paper. */
@palette { color: #27496d; gray: warm }

:root {
  --radius: 0.625rem;
  --font-heading: "Iowan Old Style", "Palatino Linotype", Charter, Georgia, serif;
  --gutter: clamp(1rem, 4vw, 2rem);
  --shade: light-dark(#27496d1c, #c8dcf024);
  --dry: light-dark(#d97c06, #f5b041);
  --dry-text: light-dark(#8f4e00, #f8c471);
  --dry-wash: light-dark(#fdf1d8, #33270f);
  --wet: light-dark(#2b6fd0, #6aa9f4);
  --wet-text: light-dark(#1c56a8, #9cc7fa);
  --wet-wash: light-dark(#e1edfc, #14263d);
}

/* These classes choose the colors for whatever is inside them. */
.dry { --weather: var(--dry); --weather-text: var(--dry-text); --weather-wash: var(--dry-wash) }
.wet { --weather: var(--wet); --weather-text: var(--wet-text); --weather-wash: var(--wet-wash) }
.both { --weather: var(--muted-foreground); --weather-text: var(--foreground); --weather-wash: var(--muted) }

h1, h2, h3, p, dl { margin-block: 0; overflow-wrap: anywhere }
#notices p { margin-block: 0.75rem } /* Their box has no padding above or below. */
h2, h3 { font-family: var(--font-heading) }
h2 { font-size: 1.35rem }
h3 { font-size: 1.2rem }
.alert { max-width: none }
.columns { --column-width: 19rem; gap: 1.5rem; align-items: start }

main.flow:not(.narrow) {
  display: grid;
  grid-template-columns: minmax(0, 1fr);
  gap: 1.5rem;
  max-width: 72rem;
  padding-inline: var(--gutter);
}

main.flow:not(.narrow) > :not(dialog) { margin-block: 0 }
dialog:has(.pair) { width: 34rem }

.top-bar {
  display: flex;
  align-items: center;
  justify-content: space-between;
  padding: 0.5rem 1rem;
  border-bottom: 1px solid var(--border);
  background: var(--card);
}

.wordmark {
  display: flex;
  align-items: center;
  gap: 0.5rem;
  color: var(--primary-text);
  font: 700 1.2rem var(--font-heading);
  text-decoration: none;
}

.wordmark svg { width: 1.4em; height: 1.4em }

@media print { .top-bar, button { display: none } }

/* Forms */
.hint { display: block; margin-top: 0.25rem; color: var(--muted-foreground) }
.pair { display: grid; grid-template-columns: repeat(auto-fit, minmax(13rem, 1fr)); gap: 1rem; align-items: start }

/* Signing in */
.sign-in { width: 100%; max-width: 24rem; margin-inline: auto }
.signed-out { visibility: hidden }
.sign-in-again { width: 26rem; border: 0; background: none; box-shadow: none }
.sign-in-again[open] { display: grid; gap: 1rem }
.sign-in-again > .row { order: -1 }
.sign-in-again::backdrop { background: var(--background) }
fieldset[name=code] { display: contents }
