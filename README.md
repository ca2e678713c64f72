# pagelinks

Chooses which page numbers and gaps a pager shows in a measured width.
