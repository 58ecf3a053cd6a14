# Notes

## Open questions about the spec
- **How long has a child "just won"?** Taken to be until the music next stops, so only the latest
  winner behaves differently.
- **What makes a pause look suspicious?** Taken to be music that's shorter or longer than the party
  permits, and nothing else.
- **How many layers are there?** Taken to be one for each child, with a treat in each, so a child
  who unwraps two leaves another with none.

## Rules that must always hold
1. Each time I stop the music, exactly one layer comes off, and it goes to the child who is holding
   the parcel. No layer comes off at any other time.
2. I win exactly when every child has a treat and no pause looked suspicious.
3. A child does what their card says, and nothing else.
4. Every party that I'm given can be won within the permitted lengths of music.
5. Rewinding shows me the same party again, and changing a stop never changes what came before it.
6. A hint never leads me away from a win.
