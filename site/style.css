@import "stet/look";

@palette { color: #1d6b45; gray: warm }

:root {
  --font-heading: "Iowan Old Style", "Palatino Linotype", Georgia, "Liberation Serif", serif;
  --font-size: 15px;
  --radius: 8px;
  --mown-grass: repeating-linear-gradient(105deg, #16412c 0 5rem, #194731 5rem 10rem);
  --cream: #fbf6e9;
  --barred: light-dark(#b3261e, #ff8f80);
  --barred-tint: light-dark(#fbe4e0, #4a1f1b);
  --coach-tint: light-dark(#eaf3ec, #1c2e24);
  --repeat: light-dark(#c98a00, #e8b63c);
  --repeat-tint: light-dark(#fdf0c8, #43360f);
}

/* The frame */

body { overflow-wrap: break-word }
h1 { font-size: 2rem }
h2 { font: 700 1.35rem var(--font-heading) }
.brand {
  display: inline-flex;
  align-items: center;
  gap: 0.6rem;
  color: inherit;
  font: 700 1.2rem var(--font-heading);
  text-decoration: none;
}
.form-width { width: 100%; max-width: 42rem; margin-inline: auto }
.standalone { padding-block: 4rem }
.refusal { display: grid; gap: 1rem; max-width: 36rem; margin: 4rem auto; padding-inline: 1rem }
.own-name { max-width: 12rem; overflow: hidden; text-overflow: ellipsis }

/* Parts that several screens use */

.with-aside { display: grid; grid-template-columns: minmax(0, 1fr) 22rem; gap: 1rem; align-items: start }
.invitation { display: grid; justify-items: center; gap: 0.75rem; padding-block: 2.5rem; text-align: center }
.invitation p { margin: 0 }
.list > li { align-items: center; column-gap: 0.75rem }
.list > li small { white-space: normal; overflow-wrap: anywhere }
.list:empty { display: none }
.phrase { font: 1.1rem var(--font-heading); overflow-wrap: anywhere }

/* Each line of a comment or a description takes its own direction, as it did in the textarea. */
[dir="auto"] { unicode-bidi: plaintext }

/* Stet quotes a draft whose form has gone, and gives it no direction. */
.draft dd { unicode-bidi: plaintext }

@media (max-width: 56rem) {
  .with-aside { grid-template-columns: minmax(0, 1fr) }
  .aside-first > aside { order: -1 }
}

/* Signing in */

.sign-in { width: 100%; max-width: 24rem; margin-inline: auto }
.signed-out { visibility: hidden }
.sign-in-again { width: 26rem; border: 0; background: none; box-shadow: none }
.sign-in-again[open] { display: grid; gap: 1rem }
.sign-in-again > .row { order: -1 }
.sign-in-again::backdrop { background: var(--background) }
fieldset[name=code] { display: contents }
