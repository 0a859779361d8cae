/* A reason is no use if it's cut short. */
.unsent li small { white-space: normal }
.unsent li > div { min-width: 12rem }
.unsent .alert { margin: 0.4rem 0 0; white-space: normal }
.buttons { display: flex; gap: 0.5rem }
