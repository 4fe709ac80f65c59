@import "stet/look";

@palette { color: #f5b942 }

.ink-red { --ink: #ee4d5f; }
.ink-orange { --ink: #f7862f; }
.ink-yellow { --ink: #efbf1c; }
.ink-green { --ink: #35b876; }
.ink-blue { --ink: #3b97f0; }
.ink-violet { --ink: #a56bf0; }

main { max-width: 52rem; margin: auto; }
