/* The page's colors, and its three layouts: wide, one column and sideways. Each layout builds on the
   one before. How a view looks inside is in the sheet beside it, in src/views. */
@import "stet/look";

@palette { color: #ffcd69; gray: cool }

/* It's always just before dawn here, whatever the device prefers. */
:root {
  --font-heading: "Iowan Old Style", Palatino, Georgia, serif;
  --gold: #ffcd69;
  --ember: #d9534a;
  --shaping: #7fd4ff;
  --unlit: #232642;
  --night: #0d1024;
}

.page {
  --card: #171a33;
  --popover: #171a33;
  --secondary: #282c4d;
  --accent: #282c4d;
  --border: #2b2f50;
  --muted-foreground: #a4a7c0;
}

html, body { background: var(--night) }
h1, h2 { font-family: var(--font-heading); font-weight: 400; letter-spacing: 0 }
h1 { margin: 0 auto 0 0; color: var(--gold); font-size: 1.5rem }
.story h2 { margin: 0 0 4px; font-size: 1.35rem }
.story p { margin: 0; color: #b9bbd0; font-size: 0.9rem; line-height: 1.45 }

/* These are set by state/stillness.stet. */
html:has(.page.with-bar) { overflow-y: scroll }
html:has(.page.without-bar) { overflow-y: hidden }

/* Wide: the plan and its bars on the left, and the story and the calendar on the right. */
:root {
  --panel-width: 400px;
  --ring-size: clamp(260px, 100dvh - 470px, 400px);

  /* The plan is as large as it can be with its toolbar still in the window. */
  --plan-width: max(560px, (100dvh - 140px) * 1.2);
}

.page {
  max-width: calc(var(--plan-width) + var(--panel-width) + 68px);
  margin-inline: auto;
  padding: 0 20px 12px;
  background: none;
}

.page > header {
  container-type: inline-size;
  display: flex;
  flex-wrap: wrap;
  align-items: center;
  gap: 6px 16px;
  min-height: 60px;
}

.mound {
  display: grid;
  margin: 0;
  padding: 0;
  grid-template: "site story" auto "site almanac" 1fr / minmax(0, 1fr) var(--panel-width);
  gap: 8px 28px;
}

.story { grid-area: story }
.site { grid-area: site }
.plan { position: relative }
.bars { container-type: inline-size }

/* Open ground has a second bar, so its plan gives up that much height. */
@media (min-width: 901px) {
  .site.free { max-width: max(560px, var(--plan-width) - 30px) }
}

/* One column: a narrow window, or a touch screen that's short. */
@media (max-width: 900px), (pointer: coarse) and (max-height: 560px) {
  :root { --ring-size: 340px }
  .page { padding: 6px 10px 16px }
  .page > header { gap: 2px 8px; margin-bottom: 10px }
  h1 { font-size: 1.3rem }

  /* On a phone the verdict and its hint go just under the plan, where they can be seen with it. */
  .verdict { order: -1 }
  .mound { grid-template: "story" "site" "almanac" / minmax(0, 1fr); gap: 12px }
}

/* In any layout, a finger on the plan or the ring doesn't scroll, so neither may fill a touch screen. */
@media (pointer: coarse) {
  :root { --tallest: calc(100svh - 120px) }
  .plan { max-width: calc(var(--tallest) * 1.2); margin-inline: auto }
  #ring { max-width: var(--tallest) }
}

/* Sideways: on a phone that's held so, the plan stays in view while the rest scrolls beside it.
   views/caption.css has this same test for such a phone, since sheets can't share one. */
@media (pointer: coarse) and (orientation: landscape) and ((width <= 900px) or (height <= 560px)) {
  /* A narrower one has no room for the two side by side, and keeps to one column. */
  @media (width >= 640px) {
    /* There's room for the caption under the plan, and for an upright phone's page on its right. */
    :root { --plan-width: min((100svh - 52px) * 1.2, 100vw - 356px) }
    .page { max-width: none; padding-left: calc(var(--plan-width) + 26px) }
    .plan { position: fixed; top: 8px; left: 10px; width: var(--plan-width); max-width: none }
  }
}
