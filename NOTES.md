# Notes

## Open questions
- The spec doesn't say what happens when a grant isn't earned. Here the expedition goes on with the
  fuel that it has left, and a second miss ends it.
- The spec doesn't ask for saved games, so a summer is played in one sitting.

## What must always hold
1. A camera records a flash only when it's in frame with a clear line of sight.
2. Two pictures count as a pair only if they show the same flash.
3. The night's weather is fixed before I choose where to go. Nothing that I type changes it.
4. Standing under the storm is useless.
5. Only pairs from different angles earn a grant.
6. I never spend fuel or sleep that I don't have, and a night costs just what its plan said.
7. The morning log accounts for every flash, and the reason that it gives for a miss is true.
