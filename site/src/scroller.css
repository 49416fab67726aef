.scroller { overflow-x: auto }
