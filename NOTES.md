# Notes

## Open questions
- **Is every sample a possible edge, or only a crest?** Every sample, since the spec asks for the
  largest Fresnel parameter, and a hill's shoulder can block a path without being a crest.
- **Is the earth curved?** The spec doesn't say so, so heights are taken as they're given.

## Rules that must always hold
1. The main edge of a path lies strictly between the path's two ends.
2. No ground between those ends has a larger Fresnel parameter than the main edge.
3. No branch of the method goes deeper than the depth that I asked for, and no edge counts twice.
4. An edge that blocks more never costs less, and no edge ever adds signal.
5. A point below the ground is drawn as terrain and is never given a loss. Every other point gets one.
