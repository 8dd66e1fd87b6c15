@import "stet/look";

@palette { color: #f2b45c; gray: cool }

.game { display: grid; height: 100dvh; background: #10202e; color: #f3ead9 }

.stage { position: relative; min-height: 0 }
#town { position: absolute; inset: 0; width: 100%; height: 100% }
