# Notes

## Open questions about the spec
- **Which law do the grains follow?** The spec names none. The program uses Noyes-Whitney for spheres, with a diffusion layer as thick as the grain's radius, up to a limit (Hintz-Johnson). The powder is wet and dispersed at minute 0, so a tablet's time to break up isn't counted.
- **Where do the law's other numbers come from?** The spec doesn't list the dose, the sample volume, the density, the diffusion coefficient or the layer's limit. A study has to give the first two. The rest have typical values as defaults, which a lab should replace with its own.
- **What part does the reference play?** Each sampling time has a reference value inside its band. Only the bands decide what passes, and the reference ranks the blends that do.
- **Is a sample replaced with fresh liquid?** It is, unless the study says otherwise.

## Rules that must always hold
1. No material appears or vanishes: solid, dissolved and withdrawn add up to the dose.
2. A blend's shares are whole percentages that total one hundred.
3. A blend passes if, and only if, it's inside the band at every sampling time.
4. The fast sweep passes the same blends as the plain version.
5. A sweep tries every blend, and tries it once.
6. A release curve never falls, and nothing dissolves into liquid that's already saturated.
