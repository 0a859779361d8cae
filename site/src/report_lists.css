/* A reason is no use if it's cut short. */
.unsent li small { white-space: normal }
.unsent li > div { min-width: 12rem }
