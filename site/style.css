@import "stet/look";

/* The page is used before sunrise, so it stays dark whatever the device prefers. */
@palette { color: #ffb85c; gray: cool }

:root {
  --font-size: 1rem;
  --font-sans: -apple-system, "Segoe UI", Roboto, "Liberation Sans", sans-serif;
  --font-heading: "Iowan Old Style", Charter, Georgia, "Liberation Serif", serif;
  --radius: 0.75rem;

  --night: #0c1329;
  --sun: #ffb85c;
  --sky: #9cc3ff;
  --balloon: #f0483e;
  --dawn: linear-gradient(#141f4a, #3b3f7d 45%, #a35f86 75%, #f7a96b);
  --gap-color: light-dark(#565f7c, #b4bcd8);
  --doubt: light-dark(#7a5a00, #ffe27a);

  --background: light-dark(#fff, var(--night));
  --card: light-dark(#fff, #151f3d);
  --popover: var(--card);
  --muted: light-dark(#eef0f6, #212d52);
  --accent: var(--muted);
  --secondary: var(--muted);
  --border: light-dark(#d5d9e6, #2f3d69);
  --foreground: light-dark(#141a30, #f5f1e8);
  --muted-foreground: light-dark(#4e5775, #aab5d6);
  --primary: var(--sun);
  --primary-foreground: #241503;
}

body { font-variant-numeric: tabular-nums }
h1, h2, h3 { font-family: var(--font-heading); letter-spacing: 0 }
h1, h2, h3, p { margin: 0 }

/* Every control is large enough for a glove, and a quick second press doesn't zoom the page. */
button, select { min-height: 3rem; touch-action: manipulation }

/* On a phone, a toast at the bottom would cover the keys. */
@media (width < 50rem) {
  .toasts { --toasts-inset: 0 0 auto auto }
}

/* On a short one it has to end above the countdown. */
@media (width < 50rem) and (height < 46.25rem) {
  .toasts { margin-top: 0; padding-top: 0 }
  .toast { margin-top: 0.2rem; padding-block: 0 }
}
