/* A menu's items don't wrap, and these are wider than a phone. */
.summary { white-space: normal; }
