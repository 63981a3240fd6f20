@import "stet/look";

@palette { color: #9c3d1b; gray: warm }

:root {
  color-scheme: light;

  --wet: #5c8246;
  --moist: #99964b;
  --dry: #cfb26e;
  --shade: #0c3350;
}

.tree-birch { --dark: #c9961c; --middle: #ebbd30; --light: #f9dc62; --glint: #fff0a6; --bark: #f1ead9 }
.tree-beech { --dark: #b4561a; --middle: #df7d22; --light: #f4a444; --glint: #ffcb7a; --bark: #7d766e }
.tree-maple { --dark: #86201f; --middle: #bb3328; --light: #e05a3a; --glint: #f68d5e; --bark: #4b352e }
.tree-oak { --dark: #5c4518; --middle: #8b6a1f; --light: #b48f30; --glint: #d8b755; --bark: #3d2c20 }
.tree-pine { --dark: #16392f; --middle: #275843; --light: #46805a; --glint: #6fa070; --bark: #7a4429 }
