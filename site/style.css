@import "stet/look";

@palette { color: #6f63d9 }

.stage { max-width: 860px }
.stage canvas { display: block; width: 100%; aspect-ratio: 960 / 600 }
