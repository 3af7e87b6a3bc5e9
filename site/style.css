@import "stet/look";

@palette { color: #8b7bff; gray: cool }

:root {
  --font-size: 14px;
  --spacing: 3.5px;
  --radius: 7px;
  --notice-room: 6.5rem;

  --stage: #0c0d14;
  --panel: #151722;
  --popover: light-dark(#fff, #1d2030);
  --line: #292c3d;
  --effect: #a395ff;
  --pin: #f5c05b;
  --passage: #3a3f57;
  --visible: #3fae8e;
  --problem: #ff7b7b;
}

body { background: var(--panel) }

/* A dialog leaves the foot of the window to the notices, which scroll there, newest first. It does
   so even when there are none, so that no button moves as they come and go. */
@media screen {
  dialog:modal {
    bottom: var(--notice-room);
    max-height: calc(100% - var(--notice-room) - 1rem);
  }

  dialog:modal #notices { max-height: calc(var(--notice-room) - 1rem) }

  dialog:modal .toasts:popover-open {
    --toasts-inset: auto 1rem 0 auto;
    display: grid;
    max-height: var(--notice-room) !important; /* The widget's own limit is inline. */
    padding-bottom: 1rem;
    overflow: auto;
  }
}
