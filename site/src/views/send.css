/* A long forecast wraps, so that the menu fits a phone. */
.entry { display: grid; max-width: calc(100vw - 5rem); padding-block: 3px; line-height: 1.15; white-space: normal }
