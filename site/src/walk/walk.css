/* A long name mustn't push its button off a phone's screen. */
.overdue button { max-width: 100%; height: auto; white-space: normal; overflow-wrap: anywhere }
