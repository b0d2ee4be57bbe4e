@import "stet/look";

@palette { color: #6b46d9; gray: warm }

:root {
  --ink: #38294f;
  --paper: #fffaf0;
}

/* Each digit has one color, which its tile and its parts share. */
.digit-0 { --tint: #e4eaf5; --deep: #b4c0d8; }
.digit-1 { --tint: #ff9189; --deep: #ec635f; }
.digit-2 { --tint: #ffb765; --deep: #f08f35; }
.digit-3 { --tint: #6fdcd2; --deep: #30b3ab; }
.digit-4 { --tint: #a3dd68; --deep: #62b548; }
.digit-5 { --tint: #ffe366; --deep: #f5b82e; }
.digit-6 { --tint: #c2a8fa; --deep: #9672e6; }
.digit-7 { --tint: #86c8fb; --deep: #4f9bea; }
.digit-8 { --tint: #ffb0d9; --deep: #f274b3; }
.digit-9 { --tint: #d9ab7e; --deep: #ab7245; }
