.cloud { fill: white; opacity: 0.9; }
.fence { stroke: #fffaf0; stroke-width: 4; stroke-linecap: round; }
.post { stroke-width: 7; }
