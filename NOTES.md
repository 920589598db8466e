# Notes

## Open questions about the spec
- **Does a bend add skew?** The spec has both legs take the same steps along each route segment, so here it doesn't. Both legs are as long as the centerline, as if the pair had been length-matched, and the skew is the weave's alone.
- **What does "a seed for how much the bundles wander" set?** A seed can't be an amount. Here `--seed` chooses the pattern, and `--wander` sets how far a bundle may stray.
- **Where does the cloth lie under the route?** The spec doesn't say, and a board house can't either, so the seed chooses that too. A fixed place could center the pair on a bundle and report no skew for the riskiest route.
- **What kind of line is it?** The spec gives no stack-up, and an impedance needs one. The pair is taken to be a centered stripline, and `--planes` sets the distance between its planes. That changes the impedance but not the skew.

## Rules that must always hold
1. Every part of my route is counted once. The steps cover each segment exactly, and only a segment's last step is shortened.
2. The local dielectric constant is never outside the values that I gave for resin and glass.
3. The skew that I'm told is the sum of the steps' delay differences, and is also the difference of the two legs' total delays, to the femtosecond.
4. A fine step doesn't round my delay or my skew away.
5. The same options and seed always give me the same board, numbers and picture.
