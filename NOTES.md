# Notes

## Open questions
- **What are the axis limits?** The spec gives none. Each axis has its own, the same on both sides of zero, and it's 85° unless the operator sets it.
- **Is "nears a keyhole" a margin before the limit?** We read it as one condition with "would pass its mechanical limit". An operator who wants earlier warning sets smaller limits.
- **Should a flagged angle be held at the limit?** It isn't. The output is the angle that the track asks for, so that the operator sees how far past the limit it goes.
- **Which way does the lower axis lie?** Both usual mounts are offered, and north-south is the default.

## Rules that must always hold
1. Each axis angle is within 1 microradian of the floating reference, even deep in a keyhole.
2. The zenith converts to zero on both axes.
3. No angle is past its axis's limit unless that sample is flagged as a keyhole, and no other sample is flagged.
4. Nothing overflows, for any azimuth and any elevation from the horizon to the zenith.
5. I get every sample of my track, in order, or else none of it and the reason.
