.stack { --gap: 0.75rem }
.choice > label { margin: 0 }

/* It has room for a finger, since a miss would open the volume and leave the list. */
.choose { display: inline-flex; margin: -0.75rem 0 -0.75rem -0.75rem; padding: 0.75rem; vertical-align: middle }
