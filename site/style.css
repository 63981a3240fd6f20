@import "stet/look";

@palette { color: #9c3d1b; gray: warm }

:root {
  color-scheme: light;

  --wet: #5c8246;
  --moist: #99964b;
  --dry: #cfb26e;
  --shade: #1c2a55;
}
