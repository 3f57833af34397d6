.scores { --gap: 0.5rem }
.inventor { overflow-wrap: anywhere }
