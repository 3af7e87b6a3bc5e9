@import "stet/look";

@palette { color: #8b7bff; gray: cool }

:root {
  --font-size: 14px;
  --spacing: 3.5px;
  --radius: 7px;

  --stage: #0c0d14;
  --panel: #151722;
  --popover: light-dark(#fff, #1d2030);
  --line: #292c3d;
  --effect: #a395ff;
  --pin: #f5c05b;
  --passage: #3a3f57;
  --visible: #3fae8e;
  --problem: #ff7b7b;
}

body { background: var(--panel) }
