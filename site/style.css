@import "stet/look";

@palette { color: #f2762c }

.stage canvas { width: 1000px }
