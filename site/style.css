@import "stet/look";

@palette { color: #d9531e; gray: cool }

:root {
  --radius: 7px;
  --ink: #1c2733;
  --font-code: ui-monospace, "SF Mono", Menlo, Consolas, "DejaVu Sans Mono", monospace;
}
